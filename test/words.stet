// The script and the tests both build large files with this. A script can't import a .tests file.

// Returns some numbers as little-endian words of four bytes.
pub fn words(numbers: [Int]) -> List<u8> {
  var bytes = List<u8>()
  for number in numbers { bytes.put_le32(u32(number)) }
  bytes
}
