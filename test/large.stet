// Reduces large files of several shapes, checks the results exactly, and prints how long each took.

import shrink { Choice, Layout, Link, Record }

data Unexpected { case: Text }

fn check(case: Str, file: [u8], layout: Layout, expected: [u8], still_fails: fn([u8]) -> Bool) {
  start = Clock.monotonic()
  reduced = shrink.reduce(file, layout, still_fails)
  elapsed = Clock.monotonic() - start
  Console.print("{case}: {file.size} bytes, {reduced.tests_run} tests, {elapsed.ms()} ms")
  if reduced.file != expected { fail Unexpected { case } }
}

fn words(numbers: [Int]) -> List<u8> {
  var bytes = List<u8>()
  for number in numbers { bytes.put_le32(u32(number)) }
  bytes
}

// Each entry has two plain numbers, a name of its own and a shared style. Two names are needed.
fn table_of_entries(count: Int) {
  layout = Layout.new([
    Record {
      name: "Table",
      fields: [("count", :count_of("entries", :u32le)), ("entries", :array(:record("Entry")))],
    },
    Record {
      name: "Entry",
      fields: [
        ("x", :number(:u16le)),
        ("y", :number(:u16le)),
        ("name", :link(Link { integer: :u32le, to: :zero_terminated })),
        ("style", :link(Link { integer: :u32le, to: :opaque(8), is_optional: true })),
      ],
    },
  ])

  styles = 4 + 12 * count
  var file = words([count]), objects = List.filled(8 * 100, u8(1))
  for index in 0..count {
    file.append(words([7, styles + objects.size, styles + 8 * (index % 100)]))
    mark = if index == count / 3 { "!" } else if index == count - 5 { "?" } else { "" }
    objects.extend("entry {index}{mark}\0")
  }

  expected = concat([words([2, 7, 28, 0, 7, 30, 0]), "!\0?\0"])
  check("table", file + objects, layout, expected, candidate => {
    names = candidate[4 + 12 * Int(candidate.load_le32(0))..]
    names.has('!') and names.has('?')
  })
}

fn linked_list(count: Int) {
  next = Link { integer: :u32le, to: :record("Cell"), is_optional: true, base: :holder }
  layout = Layout.new([
    Record { name: "Cell", fields: [("value", :number(:u32le)), ("next", :link(next))] },
  ])

  var file = words([0, 8]).repeat(count - 1) + words([0, 0])
  file[8 * (count * 2 / 3)] = '!'
  check("list", file, layout, words(['!', 0]), candidate => candidate.has('!'))
}

// The problem needs a depth of 50, as a stack overflow would.
fn deep_nesting(depth: Int) {
  rest = Choice { tag: "tag", cases: [(1, :record("Nest")), (0, :opaque(0))] }
  layout = Layout.new([
    Record { name: "Nest", fields: [("tag", :number(:byte)), ("rest", :choice(rest))] },
  ])

  file = List.filled(depth, u8(1)) + [0]
  check("nesting", file, layout, file.last_items(51), candidate => candidate.size > 50)
}

// Each step requires the one before, so removing the first removes them all.
fn chain_of_references(count: Int) {
  layout = Layout.new([
    Record { name: "Steps", fields: [("steps", :array(:record("Step")))] },
    Record {
      name: "Step",
      fields: [("needs", :reference(Link { integer: :u32le, to: :record("Step") }))],
    },
  ])

  file = words(List.filled_by(count, index => 4 * max(index - 1, 0)))
  check("references", file, layout, file[..12], candidate => candidate.size >= 12)
}

fn long_string(size: Int) {
  layout = Layout.new([Record { name: "Blob", fields: [("bytes", :bytes)] }])
  var file = List.filled_by(size, at => u8(at % 31))
  file[size / 7] = '!'
  check("string", file, layout, "!", candidate => candidate.has('!'))
}

fn main() {
  table_of_entries(1_000_000)
  linked_list(1_000_000)
  deep_nesting(1_000_000)
  chain_of_references(1_000_000)
  long_string(64 << 20)
}
