// Tries the package on files whose objects overlap, and checks which one it blames.

import random
import shrink { Layout, Link, Record, Shape }
import ./helpers { of_fields }

fn error_in(file: [u8], layout: Layout) -> Text? {
  shrink.validate(file, layout) catch e { return "{e}" }
  none
}

test "a link that gives a size to another link's empty object has the wrong size" {
  link = Shape.link(Link { integer: :byte, to: :opaque(0) })
  layout = of_fields([("a", link), ("size", :size_of("b", :byte)), ("b", link)])
  expect error_in([3, 1, 3, 0xaa], layout)
    == "File.b, at byte 3, is invalid: it doesn't take as many bytes as its size says"
}

test "two links that give one offset different sizes overlap there" {
  link = Shape.link(Link { integer: :byte, to: :bytes })
  layout = of_fields([
    ("a_size", :size_of("a", :byte)),
    ("a", link),
    ("b_size", :size_of("b", :byte)),
    ("b", link),
  ])

  expect error_in([1, 4, 2, 4, 0xaa, 0xbb], layout)
    == "File.b, at byte 4, is invalid: it overlaps another object, and isn't the same one"
}

// Each entry has a byte that may be a size, and a link.
table Entry   | is_sized: Bool {
  name        | false
  blob        | true
  pair        | false
  nothing     | false
  sized_blank | true
}

fn Entry.target(self) -> Shape {
  match self {
    :name => :zero_terminated
    :blob => :bytes
    :pair => :opaque(2)
    :nothing | :sized_blank => :opaque(0)
  }
}

fn layout_of(entries: [Entry]) -> Layout {
  var fields = List<(Text, Shape)>()
  for index, entry in entries {
    size: Shape = if entry.is_sized { :size_of("at{index}", :byte) } else { :opaque(1) }
    fields.push(("size{index}", size))
    fields.push(("at{index}", :link(Link { integer: :byte, to: entry.target() })))
  }

  Layout.new([Record { name: "File", fields }])
}

// The bytes that an entry says are its object's.
data Claimed { path: Text, shape: Shape, start: Int, end: Int }

fn claimed_by(entry: Entry, index: Size, file: [u8]) -> Claimed {
  start = Int(file[2 * index + 1])
  size = match entry {
    :name => file[start..].find_or_end(0) + 1
    :pair => 2
    :nothing => 0
    :blob | :sized_blank => Int(file[2 * index])
  }

  Claimed { path: "File.at{index}", shape: entry.target(), start, end: start + size }
}

// Whether an object starts within another, which isn't the same one.
fn Claimed.starts_in(self, other: Claimed) -> Bool {
  is_same = (@shape, @start, @end) == (other.shape, other.start, other.end)
  not is_same and @end > @start and other.start <= @start < other.end
}

test "an overlap is blamed on an object that starts within another, however full the file is" {
  var blamed = 0
  for seed in 0..5000 {
    var rng = random.new(seed)
    entries = List.filled_by(rng.between(2, 5), _ => Entry.all[rng.below(Entry.all.size)])
    (header, rest) = (2 * entries.size, rng.between(3, 10))
    var file = List<u8>()
    for _ in entries {
      file.extend([u8(rng.below(4)), u8(header - 1 + rng.below(rest))])
    }

    for _ in 1..rest {
      file.push(if rng.chance(0.2) { 0 } else { 'a' })
    }

    file.push(0)

    var objects = List.filled_by(entries.size, index => claimed_by(entries[index], index, file))
    objects.push(Claimed { path: "File", shape: :record("File"), start: 0, end: header })
    layout = layout_of(entries)
    _ = shrink.validate(file, layout) catch e {
      if e.flaw is not :overlap { continue }
      blamed += 1
      named = objects.first_where(object => object.path == e.path) else panic("it names an object")
      expect objects.any(other => named.starts_in(other))
      expect e.offset == named.start
    }
  }

  expect blamed >= 1000
}
