// Tries the package on junk before a part that can only move by a multiple of its alignment.

import shrink { Alignment, Integer, Layout, Link, Record, Shape }

// A size, some junk, and a marked block of some bytes and padding.
fn before_block(size: Integer, take junk: Shape, bytes: Size, alignment: Alignment) -> Layout {
  Layout.new([
    Record {
      name: "File",
      fields: [
        ("size", :size_of("junk", size)),
        ("junk", junk),
        ("block", :whole(:record("Block"))),
      ],
    },
    Record { name: "Block", fields: [("bytes", :opaque(bytes)), ("pad", :padding(alignment))] },
  ])
}

test "text of three-byte characters is cut before a marked part that has padding" {
  original = concat([[15], "日".repeat(5), [1, 0, 0, 0]])
  expect shrink.reduce(original, before_block(:byte, :text, 1, 4), _ => true).file
    == concat([[3], "日", [1, 0, 0, 0]])

  block = "block".pad_end(13, '_')
  euros = concat([u32(9999).le_bytes(), "€".repeat(3333), block])
  reduced = shrink.reduce(euros, before_block(:u32le, :text, 5, 16), _ => true)
  expect reduced.file == concat([u32(15).le_bytes(), "€".repeat(5), block])
  expect reduced.tests_run < 20
}
