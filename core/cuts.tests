test "two cuts of one kind are said to give the same file exactly when they do" {
  file = "aaababb".bytes
  size = each(1..4)
  (first, second) = (each(0..=file.size - size), each(0..=file.size - size))
  cut = Cut { kind: :gap(0, size), start: first }
  is_same = file[..first] + file[first + size..] == file[..second] + file[second + size..]
  expect cut.gives_same_file(Cut { ..cut, start: second }, file) == is_same
}
