// Tries the package on large files that a marked header holds in place. Rebuilding one for each
// change that can't be made would pass the limit on a test's steps.

import shrink { Layout, Link, Record, Shape }

fn words(numbers: [Int]) -> List<u8> {
  var bytes = List<u8>()
  for number in numbers { bytes.put_le32(u32(number)) }
  bytes
}

fn link_to(take to: Shape) -> Shape { :link(Link { integer: :u32le, to }) }

fn field(name: Str, take shape: Shape) -> List<(Text, Shape)> { [(name, shape)] }

fn counted(name: Str, take element: Shape) -> List<(Text, Shape)> {
  [("{name}_count", :count_of(name, :u32le)), (name, :array(element))]
}

test "unused bytes that a header holds in place take little time, however many objects it has" {
  layout = Layout.new([
    Record { name: "File", fields: [("header", :whole(:record("Header")))] },
    Record {
      name: "Header",
      fields: field("size", :file_size(:u32le)) + counted("parts", link_to(:opaque(8))),
    },
  ])

  (count, size) = (10_000, 4_314_312)
  header = words([size, count] + List.filled_by(count, index => 8 + 4 * count + 8 * index))
  original = header + List.filled_by(size - header.size, at => u8(at % 251))
  reduced = shrink.reduce(original, layout, _ => true)
  expect reduced.file == original and reduced.tests_run == 1
}

test "so do records that it holds in place" {
  layout = Layout.new([
    Record {
      name: "File",
      fields: field("header", :whole(:record("Header"))) + counted("records", :record("Record")),
    },
    Record { name: "Header", fields: [("name", link_to(:zero_terminated))] },
    Record { name: "Record", fields: [("value", :number(:u32le))] },
  ])

  records = words([64_008, 16_000] + List.filled_by(16_000, index => index))
  reduced = shrink.reduce(concat([records, "hello\0"]), layout, _ => true)
  expect reduced.file == records + [0] and reduced.tests_run == 2
}
