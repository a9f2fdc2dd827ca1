// The integers that a file's counts, sizes, tags and offsets are stored in.

pub table Integer | size: Size | is_big_endian: Bool | is_signed: Bool {
  byte            | 1          | false               | false
  u16le           | 2          | false               | false
  u16be           | 2          | true                | false
  u24le           | 3          | false               | false
  u24be           | 3          | true                | false
  u32le           | 4          | false               | false
  u32be           | 4          | true                | false
  u64le           | 8          | false               | false
  u64be           | 8          | true                | false
  signed_byte     | 1          | false               | true
  i16le           | 2          | false               | true
  i16be           | 2          | true                | true
  i32le           | 4          | false               | true
  i32be           | 4          | true                | true
  i64le           | 8          | false               | true
  i64be           | 8          | true                | true
}

// How many different values an integer has.
spec fn Integer.span(self) -> Int { 1 << (8 * @size) }

pub spec fn Integer.has_in_range(self, value: Int) -> Bool {
  if @is_signed { -@span() <= 2 * value < @span() } else { 0 <= value < @span() }
}

// The number that some bytes stand for.
pub spec fn Integer.meaning_of(self, digits: [u8]) -> Int {
  unsigned = if @is_big_endian { big_endian(digits) } else { little_endian(digits) }
  if @is_signed and 2 * unsigned >= @span() { unsigned - @span() } else { unsigned }
}

// Whether this number is stored at an offset of a file.
pub spec fn Integer.is_at(self, file: [u8], at: Int, value: Int) -> Bool {
  0 <= at <= file.size - @size and @meaning_of(file[at..at + @size]) == value
}

// Returns none for a u64 that's too large for an Int, and so for any count or offset.
pub fn Integer.load(self, file: [u8], at: Size) -> Int? {
  require at + @size <= file.size

  spec value = @meaning_of(file[at..at + @size])
  claim if result is some(loaded) { loaded == value } else { value > Int.max_value() }

  // The number goes in the top of a word, so that shifting it down can extend its sign.
  little_endian = file[at..at + @size].load_le64_padded()
  unused_bits = 64 - 8 * @size
  word = if @is_big_endian { little_endian.swap_bytes() } else { little_endian << unused_bits }
  if @is_signed { Int.wrap(word) >> unused_bits } else { Int.of(word >> unused_bits) }
}

// Loads any value, since an index may reserve one that's too large for an Int.
pub fn Integer.load_wide(self, file: [u8], at: Size) -> i128 {
  require at + @size <= file.size

  claim @is_at(file, at, result)

  if @load(file, at) is some(value) { return value }
  if @is_big_endian { file.load_be64(at) } else { file.load_le64(at) }
}

pub fn Integer.can_hold(self, value: i128) -> Bool {
  claim result == @has_in_range(value)

  // Shifting an i128 would slow down every count and offset.
  narrow = Int.of(value) else return @size == 8 and not @is_signed and 0 <= value <= u64.max_value()
  if not @is_signed { return narrow >= 0 and narrow >> (8 * @size - 1) <= 1 }
  -1 <= narrow >> (8 * @size - 1) <= 0
}

pub fn Integer.store(self, edit file: [u8], at: Size, value: i128) {
  require at + @size <= file.size, @can_hold(value)

  claim @is_at(file, at, value)
  claim file[..at] == (old file)[..at] and file[at + @size..] == (old file)[at + @size..]

  word = u64.wrap(value)
  for index in 0..@size {
    place = if @is_big_endian { @size - 1 - index } else { index }
    file[at + index] = u8.wrap(word >> (8 * place))
  }
}
