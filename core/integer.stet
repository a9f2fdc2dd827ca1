// The integers that a file's counts, sizes, tags and offsets are stored in.

pub table Integer | size: Size | is_big_endian: Bool | is_signed: Bool {
  byte            | 1          | false               | false
  u16le           | 2          | false               | false
  u16be           | 2          | true                | false
  u24le           | 3          | false               | false
  u24be           | 3          | true                | false
  u32le           | 4          | false               | false
  u32be           | 4          | true                | false
  u64le           | 8          | false               | false
  u64be           | 8          | true                | false
  signed_byte     | 1          | false               | true
  i16le           | 2          | false               | true
  i16be           | 2          | true                | true
  i32le           | 4          | false               | true
  i32be           | 4          | true                | true
  i64le           | 8          | false               | true
  i64be           | 8          | true                | true
}

// Returns none for a u64 that's too large for an Int, and so for any count or offset.
pub fn Integer.load(self, file: [u8], at: Size) -> Int? {
  require at + @size <= file.size

  // The number goes in the top of a word, so that shifting it down can extend its sign.
  little_endian = file[at..at + @size].load_le64_padded()
  unused_bits = 64 - 8 * @size
  word = if @is_big_endian { little_endian.swap_bytes() } else { little_endian << unused_bits }
  if @is_signed { Int.wrap(word) >> unused_bits } else { Int.of(word >> unused_bits) }
}

pub fn Integer.can_hold(self, value: Int) -> Bool {
  if not @is_signed { return value >= 0 and value >> (8 * @size - 1) <= 1 }
  -1 <= value >> (8 * @size - 1) <= 0
}

pub fn Integer.store(self, edit file: [u8], at: Size, value: Int) {
  require at + @size <= file.size, @can_hold(value)

  for index in 0..@size {
    place = if @is_big_endian { @size - 1 - index } else { index }
    file[at + index] = u8.wrap(value >> (8 * place))
  }
}
