// Reduces large files of several shapes, checks the results exactly, and prints how long each took.

import shrink { Choice, Index, Layout, Link, Record, Shape }
import ./words { words }

data Unexpected { case: Text }

fn check(case: Str, file: [u8], layout: Layout, expected: [u8], still_fails: fn([u8]) -> Bool) {
  start = Clock.monotonic()
  reduced = shrink.reduce(file, layout, still_fails)
  elapsed = Clock.monotonic() - start
  Console.print("{case}: {file.size} bytes, {reduced.tests_run} tests, {elapsed.ms()} ms")
  if reduced.file != expected { fail Unexpected { case } }
}

// Each entry has two plain numbers, a name of its own and a shared style. Two names are needed.
fn table_of_entries(count: Int) {
  layout = Layout.new([
    Record {
      name: "Table",
      fields: [("count", :count_of("entries", :u32le)), ("entries", :array(:record("Entry")))],
    },
    Record {
      name: "Entry",
      fields: [
        ("x", :number(:u16le)),
        ("y", :number(:u16le)),
        ("name", :link(Link { integer: :u32le, to: :zero_terminated })),
        ("style", :link(Link { integer: :u32le, to: :opaque(8), is_optional: true })),
      ],
    },
  ])

  styles = 4 + 12 * count
  var file = words([count]), objects = List.filled(8 * 100, u8(1))
  for index in 0..count {
    file.append(words([7, styles + objects.size, styles + 8 * (index % 100)]))
    mark = if index == count / 3 { "!" } else if index == count - 5 { "?" } else { "" }
    objects.extend("entry {index}{mark}\0")
  }

  expected = concat([words([2, 7, 28, 0, 7, 30, 0]), "!\0?\0"])
  check("table", file + objects, layout, expected, candidate => {
    names = candidate[4 + 12 * Int(candidate.load_le32(0))..]
    names.has('!') and names.has('?')
  })
}

// Each slot is a record with an optional link to an object of its own. One is needed.
fn fixed_table(count: Int) {
  link = Link { integer: :u32le, to: :opaque(16), is_optional: true }
  layout = Layout.new([
    Record { name: "Table", fields: [("slots", :repeat(count, :record("Slot")))] },
    Record { name: "Slot", fields: [("link", :link(link))] },
  ])

  var file = words(List.filled_by(count, slot => 4 * count + 16 * slot))
  file.grow_by(16 * count, '.')
  file[4 * count + 16 * (count / 3)] = '!'
  slots = words(List.filled_by(count, slot => if slot == count / 3 { 4 * count } else { 0 }))
  check("fixed table", file, layout, concat([slots, "!".pad_end(16, '.')]), candidate => {
    candidate[4 * count..].has('!')
  })
}

fn linked_list(count: Int) {
  next = Link { integer: :u32le, to: :record("Cell"), is_optional: true, base: :holder }
  layout = Layout.new([
    Record { name: "Cell", fields: [("value", :number(:u32le)), ("next", :link(next))] },
  ])

  var file = words([0, 8]).repeat(count - 1) + words([0, 0])
  file[8 * (count * 2 / 3)] = '!'
  check("list", file, layout, words(['!', 0]), candidate => candidate.has('!'))
}

// The problem needs a depth of 50, as a stack overflow would.
fn deep_nesting(depth: Int) {
  rest = Choice { tag: "tag", cases: [(1, :record("Nest")), (0, :opaque(0))] }
  layout = Layout.new([
    Record { name: "Nest", fields: [("tag", :number(:byte)), ("rest", :choice(rest))] },
  ])

  file = List.filled(depth, u8(1)) + [0]
  check("nesting", file, layout, file.last_items(51), candidate => candidate.size > 50)
}

// Each step requires the one before, so removing the first removes them all.
fn chain_of_references(count: Int) {
  layout = Layout.new([
    Record { name: "Steps", fields: [("steps", :array(:record("Step")))] },
    Record {
      name: "Step",
      fields: [("needs", :reference(Link { integer: :u32le, to: :record("Step") }))],
    },
  ])

  file = words(List.filled_by(count, index => 4 * max(index - 1, 0)))
  check("references", file, layout, file[..12], candidate => candidate.size >= 12)
}

// Each entry has a value, and requires the entry before it. The fifth is needed.
fn chain_of_indexes(count: Int) {
  layout = Layout.new([
    Record {
      name: "File",
      fields: [("count", :count_of("entries", :u32le)), ("entries", :array(:record("Entry")))],
    },
    Record {
      name: "Entry",
      fields: [
        ("value", :number(:u32le)),
        ("previous", :index(Index { integer: :u32le, into: ("File", "entries") })),
      ],
    },
  ])

  entries = List.filled_by(count, index => words([1000 + index, max(index - 1, 0)])).join([])
  check("indexes", words([count]) + entries, layout, words([5]) + entries[..40], candidate => {
    candidate[4..].chunks(8).any(entry => entry.le32(0) == 1004)
  })
}

// There are two triangles for each point, and one triangle is needed.
fn mesh(count: Int) {
  corner = Shape.index(Index { integer: :u32le, into: ("Mesh", "points") })
  layout = Layout.new([
    Record {
      name: "Mesh",
      fields: [
        ("point_count", :count_of("points", :u32le)),
        ("points", :array(:opaque(12))),
        ("triangle_count", :count_of("triangles", :u32le)),
        ("triangles", :array(:repeat(3, corner))),
      ],
    },
  ])

  var file = words([count])
  for point in 0..count { file.append(words([point, 0, 0])) }
  file.put_le32(u32(2 * count))
  for at in 0..2 * count {
    file.append(words([at / 2, (at + 1) % count, 7 * at % count]))
  }

  needed = [count / 3, 2 * (count / 3) + 1, 14 * (count / 3) % count]
  points = needed.sorted()
  expected = [3]
    + points.flat_map(point => [point, 0, 0].list())
    + [1]
    + needed.map(point => points.count(other => other < point))
  check("mesh", file, layout, words(expected), candidate => {
    candidate[8 + 12 * Int(candidate.load_le32(0))..].chunks(12).any(triangle => {
      [0, 1, 2].all(
        at => candidate.load_le32(4 + 12 * Int(triangle.load_le32(4 * at))) == needed[at]
      )
    })
  })
}

fn long_string(size: Int) {
  layout = Layout.new([Record { name: "Blob", fields: [("bytes", :bytes)] }])
  var file = List.filled_by(size, at => u8(at % 31))
  file[size / 7] = '!'
  check("string", file, layout, "!", candidate => candidate.has('!'))
}

// Each chunk is marked, and has a marked stream. One is needed.
fn whole_chunks(count: Int, size: Int) {
  layout = Layout.new([
    Record { name: "File", fields: [("chunks", :array(:whole(:record("Chunk"))))] },
    Record {
      name: "Chunk",
      fields: [("size", :size_of("stream", :u32le)), ("stream", :whole(:bytes))],
    },
  ])

  chunk = words([size]) + List.filled(size, u8('.'))
  needed = chunk[..chunk.size - 1] + ['!']
  file = chunk.repeat(count / 3) + needed + chunk.repeat(count - count / 3 - 1)
  check("whole chunks", file, layout, needed, candidate => candidate.has('!'))
}

// The marks nest as deep as the file does, and none of it can go.
fn whole_nesting(depth: Int) {
  rest = Choice { tag: "tag", cases: [(1, :whole(:record("Nest"))), (0, :opaque(0))] }
  layout = Layout.new([
    Record { name: "Nest", fields: [("tag", :number(:byte)), ("rest", :choice(rest))] },
  ])

  file = List.filled(depth, u8(1)) + [0]
  check("whole nesting", file + [7, 7], layout, file, _ => true)
}

// The header has the file's size, so nothing can be cut.
fn whole_header(size: Int) {
  layout = Layout.new([
    Record { name: "File", fields: [("header", :whole(:record("Header"))), ("body", :bytes)] },
    Record { name: "Header", fields: [("size", :file_size(:u32le))] },
  ])

  file = words([size]) + List.filled_by(size - 4, at => u8(at % 31))
  check("whole header", file, layout, file, _ => true)
}

// The header has the offset of a name that follows the records, so only the name can be cut.
fn held_records(count: Int) {
  layout = Layout.new([
    Record {
      name: "File",
      fields: [
        ("header", :whole(:record("Header"))),
        ("count", :count_of("records", :u32le)),
        ("records", :array(:record("Record"))),
      ],
    },
    Record {
      name: "Header",
      fields: [("name", :link(Link { integer: :u32le, to: :zero_terminated }))],
    },
    Record { name: "Record", fields: [("value", :number(:u32le))] },
  ])

  records = words([8 + 4 * count, count] + List.filled_by(count, index => index))
  check("held records", concat([records, "hello\0"]), layout, records + [0], _ => true)
}

// The header has the file's size and links to many objects, which unused bytes follow.
fn held_unused_bytes(count: Int, unused: Int) {
  layout = Layout.new([
    Record { name: "File", fields: [("header", :whole(:record("Header")))] },
    Record {
      name: "Header",
      fields: [
        ("size", :file_size(:u32le)),
        ("count", :count_of("parts", :u32le)),
        ("parts", :array(:link(Link { integer: :u32le, to: :opaque(8) }))),
      ],
    },
  ])

  offsets = List.filled_by(count, index => 8 + 4 * count + 8 * index)
  rest = List.filled_by(8 * count + unused, at => u8(at % 251))
  file = words([8 + 4 * count + rest.size, count] + offsets) + rest
  check("held unused bytes", file, layout, file, _ => true)
}

fn main() {
  table_of_entries(1_000_000)
  fixed_table(1 << 16)
  linked_list(1_000_000)
  deep_nesting(1_000_000)
  chain_of_references(1_000_000)
  chain_of_indexes(1_000_000)
  mesh(300_000)
  long_string(64 << 20)
  whole_chunks(1_000_000, 20)
  whole_chunks(3, 20 << 20)
  whole_nesting(1_000_000)
  whole_header(16 << 20)
  held_records(1_000_000)
  held_unused_bytes(10_000, 4 << 20)
}
