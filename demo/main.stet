// Reduces an archive of sprites that crashes a made-up viewer. To start on a format of your own,
// replace `archive_layout` and `crashes_viewer`, and read your file in place of `sample_archive`.

import codec
import shrink { Layout, Link, Record }

fn archive_layout() -> Layout {
  Layout.new([
    Record {
      name: "Archive",
      fields: [
        ("magic", :magic("SPRT".bytes)),
        ("count", :count_of("sprites", :u32le)),
        ("sprites", :array(:record("Sprite"))),
      ],
    },
    Record {
      name: "Sprite",
      fields: [
        ("name", :link(Link { integer: :u32le, to: :zero_terminated })),
        (
          "palette",
          :link(Link { integer: :u32le, to: :opaque(16), is_optional: true, alignment: 4 }),
        ),
        ("pixels", :link(Link { integer: :u32le, to: :bytes, alignment: 4 })),
        ("pixel_count", :count_of("pixels", :u32le)),
      ],
    },
  ])
}

// The viewer looks each pixel up in its sprite's palette of 16 colors, without checking it.
fn crashes_viewer(file: [u8]) -> Bool {
  for index in 0..Int(file.load_le32(4)) {
    sprite = file[8 + 16 * index..]
    pixels = file[sprite.load_le32(8)..][..sprite.load_le32(12)]
    if sprite.load_le32(4) != 0 and pixels.any(pixel => pixel >= 16) { return true }
  }

  false
}

// Two hundred sprites share one palette, and one of them has a bad pixel.
fn sample_archive() -> List<u8> {
  count = 200
  palette = 8 + 16 * count
  var file = copy "SPRT".bytes, contents = List.filled(16, u8(0xcc))
  file.put_le32(u32(count))
  for index in 0..count {
    file.put_le32(u32(palette + contents.size))
    contents.extend("sprite {index}\0")
    contents.grow_to(contents.size.round_up(4), 0)
    for field in [palette, palette + contents.size, 256] { file.put_le32(u32(field)) }
    for at in 0..256 {
      contents.push(if (index, at) == (137, 90) { 0x2a } else { u8(at % 16) })
    }
  }

  file + contents
}

fn main() {
  original = sample_archive()
  reduced = shrink.reduce(original, archive_layout(), crashes_viewer)

  Console.print("{original.size} bytes became {reduced.file.size}, in {reduced.tests_run} tests")
  for removal in reduced.removals { Console.print("  {removal}") }
  for row in reduced.file.chunks(16) { Console.print(codec.hex(row)) }
}
