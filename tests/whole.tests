// Tries the package on layouts that mark some parts as whole.

import shrink { BadFile, Layout, Link, Record, Shape }
import ../core/samples { of_fields }

// A count, and the field that it counts.
fn with_count(name: Str, take shape: Shape) -> List<(Text, Shape)> {
  [("{name}_count", :count_of(name, :byte)), (name, shape)]
}

fn link_to(take to: Shape) -> Shape { :link(Link { integer: :byte, to, is_optional: true }) }

test "a marked part is invalid just as it is without the mark" {
  layout = of_fields(with_count("name", each(Shape.whole(:text), :text)))
  expect shrink.validate([2, 0xc3, 0x28], layout) fails BadFile {
    path: "File.name",
    offset: 1,
    flaw: :not_utf8,
  }
}

test "links share an object even if only one of them marks it" {
  layout = of_fields([("a", link_to(:zero_terminated)), ("b", link_to(:whole(:zero_terminated)))])
  expect shrink.validate([2, 2, 'h', 'i', 0], layout) succeeds
}
