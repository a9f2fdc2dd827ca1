// Tries the package on a marked header whose sections are empty, with their offsets anywhere.

import random { Rng }
import shrink { Alignment, Base, Layout, Link, Record, Shape }
import ./plain { read_plainly }

// A file has a note, a header with two sections, and links to some junk and a marked stream.
fn records_with(sections: [Link], is_measured: Bool) -> List<Record> {
  var header = List<(Text, Shape)>()
  for index, link in sections {
    size: Shape = if is_measured { :size_of("at{index}", :byte) } else { :opaque(1) }
    header.extend([("size{index}", size), ("at{index}", :link(link))])
  }

  fields: List<(Text, Shape)> = [
    ("note", :zero_terminated),
    ("header", :whole(:record("Header"))),
    ("junk", :link(Link { integer: :byte, to: :zero_terminated })),
    ("stream", :link(Link { integer: :byte, to: :whole(:zero_terminated) })),
  ]

  [Record { name: "File", fields }, Record { name: "Header", fields: header }]
}

// The header's offsets, and the sizes of the rest. The zeros come just before the stream.
data Sample { offsets: List<u8>, note: Size, junk: Size, zeros: Size, stream: Size }

fn Sample.file(self) -> List<u8> {
  junk_start = @note + 7
  stream_start = junk_start + @junk + 1 + @zeros
  concat([
    "n".repeat(@note),
    [0, 0, @offsets[0], 0, @offsets[1], u8(junk_start), u8(stream_start)],
    "j".repeat(@junk),
    "\0".repeat(1 + @zeros),
    "s".repeat(@stream),
    [0],
  ])
}

fn invent_section(edit rng: Rng, take to: Shape) -> Link {
  alignments: List<Alignment> = [1, 1, 2, 4]
  Link { integer: :byte, to, base: Base.all[rng.below(3)], alignment: alignments[rng.below(4)] }
}

test "wherever an empty section points, junk only stays if the file would be invalid without it" {
  var valid = 0
  for seed in 0..6000 {
    var rng = random.new(seed)
    is_measured = rng.chance(0.7)
    sections = List.filled_by(2, _ => {
      invent_section(edit rng, if is_measured { :bytes } else { :opaque(0) })
    })

    records = records_with(sections, is_measured)
    sample = Sample {
      offsets: List.filled_by(2, _ => u8(rng.below(18))),
      note: rng.below(3),
      junk: rng.below(6),
      zeros: rng.below(4),
      stream: rng.below(9),
    }

    if read_plainly(records, sample.file()) is none { continue }
    valid += 1
    reduced = shrink.reduce(sample.file(), Layout.new(records), file => {
      expect read_plainly(records, file) is not none
      expect file[file.find_or_end(0) + 1..][..4] == [0, sample.offsets[0], 0, sample.offsets[1]]
      true
    })

    // These are put together by hand, so they don't depend on what the package's writer can do.
    note = reduced.file.count(byte => byte == 'n')
    junk = reduced.file.count(byte => byte == 'j')
    result = Sample { ..sample, note, junk, zeros: 0 }
    var smaller = [result].list()
    if note > 0 { smaller.push(Sample { ..result, note: note - 1 }) }
    if junk > 0 { smaller.push(Sample { ..result, junk: junk - 1 }) }
    for other in smaller {
      expect other.file().size >= reduced.file.size or read_plainly(records, other.file()) is none
    }
  }

  expect valid >= 1000
}
