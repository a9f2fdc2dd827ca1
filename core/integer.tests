test "byte orders and signs, worked by hand" {
  file: List<u8> = [9, 0xfe, 0xff, 0x01]
  expect Integer.u16le.load(file, 1) == 0xfffe and Integer.u16be.load(file, 1) == 0xfeff
  expect Integer.u24le.load(file, 1) == 0x01fffe and Integer.u32be.load(file, 0) == 0x09feff01
  expect Integer.i16le.load(file, 1) == -2 and Integer.signed_byte.load(file, 2) == -1
  expect Integer.u64le.load([u8(0xff); 8], 0) is none
  expect Integer.i64be.load([u8(0xff); 8], 0) == -1
}

test "an integer holds exactly the values of its range" {
  integer = each(Integer.all)
  span = i128(1) << (8 * integer.size)
  lowest = if integer.is_signed { -span / 2 } else { 0 }
  for edge in [lowest - 1, lowest, lowest + span - 1, lowest + span] {
    expect integer.can_hold(edge) == (lowest <= edge < lowest + span)
  }
}

test "what's stored is loaded again, and its neighbors are left alone" (
  integer: Integer,
  value: Int,
) {
  if not integer.can_hold(value) { return }
  var file = List.filled(integer.size + 2, u8(7))
  integer.store(edit file, 1, value)
  expect integer.load(file, 1) == value and file.first() == 7 and file.last() == 7
}

test "a u64 that's too large for an Int is stored and loaded too" {
  (integer, expected) =
    each((Integer.u64le, [u8(2), 0, 0, 0, 0, 0, 1, 0xff]), (:u64be, [0xff, 1, 0, 0, 0, 0, 0, 2]))

  var file = List.filled(8, u8(7))
  integer.store(edit file, 0, 0xff01_0000_0000_0002)
  expect file == expected and integer.load_wide(file, 0) == 0xff01_0000_0000_0002
  expect Integer.signed_byte.load_wide([0xff], 0) == -1
}
