// Finds a part by where it starts and what form it has. A Map would scatter neighboring offsets,
// and miss the cache at each one. Here a bucket is a stretch of the file, so links that run through
// the file in order run through the index in order too. Only a few parts of one form fit in a
// stretch.

import ./layout { FormId }

const bucket_size = 16

// Entries are numbered from 1, so that 0 can end a bucket's chain.
type Entry { offset_in_bucket: u8, form: FormId, value: u32, previous: u32 }

pub type StartIndex { latest: List<u32> = [], entries: List<Entry> = [] }

pub fn StartIndex.new() -> StartIndex { StartIndex {} }

pub fn StartIndex.get(self, start: Size, form: FormId) -> u32? {
  var number = try @latest.get(start / bucket_size)
  while number != 0 {
    entry = @entries[number - 1]
    if entry.offset_in_bucket == start % bucket_size and entry.form == form { return entry.value }
    number = entry.previous
  }

  none
}

pub fn StartIndex.put(edit self, start: Size, form: FormId, value: u32) {
  bucket = start / bucket_size
  @latest.grow_to(bucket + 1, 0)
  offset_in_bucket = u8(start % bucket_size)
  @entries.push(Entry { offset_in_bucket, form, value, previous: @latest[bucket] })
  @latest[bucket] = u32(@entries.size)
}
