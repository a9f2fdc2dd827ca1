// Tries the package on empty sections that are marked, or whose offsets are in a marked part.

import random { Rng }
import shrink { Alignment, Base, Layout, Link, Record, Shape }
import ./helpers { counted, lines, optional_link_to, whole_block, with_block }
import ./plain { read_plainly }

test "an empty section's offset stays as it is, even if it leads into its own marked part" {
  (base, offset) = each((Base.file, u8(1)), (:holder, 0), (:itself, 0), (:itself, 1))
  to = each(Shape.array(:opaque(1)), :whole(:bytes))
  layout = with_block(
    [("junk", :zero_terminated), ("block", whole_block())],
    counted("items", :link(Link { integer: :byte, to, base })) + [("last", :opaque(1))],
  )

  block: List<u8> = [0, offset, 'x']
  expect shrink.reduce(concat(["abc\0", block]), layout, _ => true).file == concat([[0], block])
}

test "an empty section's offset has to stay in the file, where it's aligned and still empty" {
  (to, alignment, offset, least) =
    each((Shape.bytes, Alignment(1), u8(7), 7), (:bytes, 4, 0, 7), (:record("Empty"), 1, 0, 7))

  link = Link { integer: :byte, to, alignment, base: if offset == 0 { :holder } else { :file } }
  layout = Layout.new([
    Record { name: "File", fields: [("junk", :zero_terminated), ("block", whole_block())] },
    Record {
      name: "Block",
      fields: [("size", :size_of("a", :byte)), ("a", :link(link)), ("b", :opaque(1))],
    },
    Record { name: "Empty", fields: [("pad", :padding(4))] },
  ])

  reduced = shrink.reduce(concat(["1234567\0", [0, offset, 'x']]), layout, _ => true)
  expect reduced.file.size == least
}

test "an empty section that has the next object's offset doesn't hold junk in place" {
  link = Link { integer: :byte, to: :zero_terminated }
  layout = with_block(
    [
      ("header", whole_block()),
      ("junk", :link(link)),
      ("stream", :link(Link { ..link, to: :whole(:zero_terminated) })),
    ],
    counted("extra", :link(Link { ..link, to: :bytes })),
  )

  reduced = shrink.reduce("\0\x08\x04\x08abc\0stuv\0", layout, _ => true)
  expect reduced.file == "\0\x08\x04\x05\0stuv\0".bytes
  expect lines(reduced) == ["cut 3 bytes from File.junk"]

  // One more cut would leave the offset past the end of the file.
  short = shrink.reduce("\0\x08\x04\x08aaa\0s\0", layout, _ => true)
  expect short.file == "\0\x08\x04\x06a\0s\0".bytes
  expect lines(short) == ["cut 2 bytes from File.junk"]
}

test "an empty marked record stays empty after it has merged with one that isn't marked" {
  (plain, whole) = (Shape.record("Block"), whole_block())
  (a, b) = each((plain, whole), (whole, plain))
  layout = with_block(
    [
      ("junk", :zero_terminated),
      ("a", :link(Link { integer: :byte, to: a })),
      ("b", :link(Link { integer: :byte, to: b })),
    ],
    [("pad", :padding(2))],
  )

  expect shrink.reduce("x\0\x04\x06??", layout, _ => true).file == "x\0\x04\x04".bytes
}

// The header has an empty section that's aligned to 4, and may have the stream's offset too.
fn with_aligned_section(header_has_stream: Bool) -> Layout {
  link = Link { integer: :byte, to: :zero_terminated }
  header: List<(Text, Shape)> = [("header", whole_block())]
  junk: List<(Text, Shape)> = [("junk", :link(link))]
  stream: List<(Text, Shape)> = [("stream", optional_link_to(:whole(:zero_terminated)))]
  extra = counted("extra", :link(Link { ..link, to: :bytes, alignment: 4 }))
  if header_has_stream { return with_block(header + junk, extra + stream) }
  with_block(header + stream + junk, extra)
}

test "an empty section's padding goes, even if what's before it has to stay" {
  (needs_junk, expected) =
    each((false, "\0\x08\x05\x04\0stuv\0"), (true, "\0\x08\x06\x04a\0stuv\0"))
  reduced = shrink.reduce("\0\x08\x08\x04a\0\0\0stuv\0", with_aligned_section(false), file => {
    file.has('s') and (file.has('a') or not needs_junk)
  })

  expect reduced.file == expected.bytes
}

test "an empty section's padding stays if the problem needs it, and doesn't stop other changes" {
  reduced = shrink.reduce("\0\x08\x08\x04a\0\0\0stuv\0??", with_aligned_section(false), file => {
    file.find('s') == 8 and file.count(byte => byte == '?') > 0
  })

  expect reduced.file == "\0\x08\x08\x04a\0\0\0stuv\0?".bytes
}

test "an empty section's padding grows if it ends the file, or if a marked offset needs it" {
  expect shrink.reduce("\0\x08\0\x04ab\0\0", with_aligned_section(false), _ => true).file
    == "\0\x08\0\x04\0\0\0\0".bytes
  expect shrink.reduce("\0\x08\x08\x04ab\0\0stuv\0", with_aligned_section(true), _ => true).file
    == "\0\x08\x08\x04\0\0\0\0stuv\0".bytes
}

test "an empty section's padding isn't left as unused bytes when what follows moves past it" {
  original = "\0\x0c\x0c\x04abcd\0\0\0\0stuvwxyz\0".bytes
  var seen = Set<List<u8>>()
  _ = shrink.reduce(
    original,
    with_aligned_section(false),
    file => seen.add(file) and seen.size == 1,
  )
  expect seen.has("\0\x0c\x05\x04\0stuvwxyz\0".bytes)
}

test "an empty section's padding stays if its offset counts from a marked part that follows" {
  link = Link { integer: :byte, to: :bytes, base: :holder, alignment: 4 }
  layout = with_block(
    [("header", optional_link_to(whole_block())), ("junk", optional_link_to(:zero_terminated))],
    counted("extra", :link(link)),
  )

  reduced = shrink.reduce("\x04\x06\0\0\0\0abc\0", layout, file => file[0] != 0 and file[1] != 0)
  expect reduced.file == "\x04\x06\0\0\0\0\0".bytes
}

// A file has a note, a header with two sections, and links to some junk and a marked stream.
fn records_with(sections: [Link], is_measured: Bool) -> List<Record> {
  var header = List<(Text, Shape)>()
  for index, link in sections {
    size: Shape = if is_measured { :size_of("at{index}", :byte) } else { :opaque(1) }
    header.extend([("size{index}", size), ("at{index}", :link(link))])
  }

  fields: List<(Text, Shape)> = [
    ("note", :zero_terminated),
    ("header", :whole(:record("Header"))),
    ("junk", :link(Link { integer: :byte, to: :zero_terminated })),
    ("stream", :link(Link { integer: :byte, to: :whole(:zero_terminated) })),
  ]

  [Record { name: "File", fields }, Record { name: "Header", fields: header }]
}

// The header's offsets, and the sizes of the rest. The zeros come just before the stream.
data Sample { offsets: List<u8>, note: Size, junk: Size, zeros: Size, stream: Size }

fn Sample.file(self) -> List<u8> {
  junk_start = @note + 7
  stream_start = junk_start + @junk + 1 + @zeros
  concat([
    "n".repeat(@note),
    [0, 0, @offsets[0], 0, @offsets[1], u8(junk_start), u8(stream_start)],
    "j".repeat(@junk),
    "\0".repeat(1 + @zeros),
    "s".repeat(@stream),
    [0],
  ])
}

fn invent_section(edit rng: Rng, take to: Shape) -> Link {
  alignments: List<Alignment> = [1, 1, 2, 4]
  Link { integer: :byte, to, base: Base.all[rng.below(3)], alignment: alignments[rng.below(4)] }
}

test "wherever an empty section points, junk only stays if the file would be invalid without it" {
  var valid = 0
  for seed in 0..6000 {
    var rng = random.new(seed)
    is_measured = rng.chance(0.7)
    sections = List.filled_by(2, _ => {
      invent_section(edit rng, if is_measured { :bytes } else { :opaque(0) })
    })

    records = records_with(sections, is_measured)
    sample = Sample {
      offsets: List.filled_by(2, _ => u8(rng.below(18))),
      note: rng.below(3),
      junk: rng.below(6),
      zeros: rng.below(4),
      stream: rng.below(9),
    }

    if read_plainly(records, sample.file()) is none { continue }
    valid += 1
    reduced = shrink.reduce(sample.file(), Layout.new(records), file => {
      expect read_plainly(records, file) is not none
      expect file[file.find_or_end(0) + 1..][..4] == [0, sample.offsets[0], 0, sample.offsets[1]]
      true
    })

    // These are put together by hand, so they don't depend on what the package's writer can do.
    note = reduced.file.count(byte => byte == 'n')
    junk = reduced.file.count(byte => byte == 'j')
    result = Sample { ..sample, note, junk, zeros: 0 }
    var smaller = [result].list()
    if note > 0 { smaller.push(Sample { ..result, note: note - 1 }) }
    if junk > 0 { smaller.push(Sample { ..result, junk: junk - 1 }) }
    for other in smaller {
      expect other.file().size >= reduced.file.size or read_plainly(records, other.file()) is none
    }
  }

  expect valid >= 1000
}
