import ../tests/helpers { of_fields }

fn any_bytes() -> Layout { of_fields([("all", :bytes)]) }

test is_simpler {
  [9], [0, 0]    => true
  [0, 0], [9]    => false
  [9, 0], [1, 1] => true
  [1, 1], [9, 0] => false
  [1, 2], [2, 1] => true
  [1, 2], [1, 2] => false
}

test "the original has to be valid, and to have the problem" {
  expect start(any_bytes(), "ab", none, _ => false) fails DoesNotFail {}
  expect start(of_fields([("a", :opaque(3))]), "ab", none, _ => true) fails BadFile { .. }
}

test "only new and simpler candidates are tested, and only failing ones are kept" {
  layout = any_bytes()
  var judge = start(layout, "bug!", none, _ => true).0, tested = List<Text>()
  for candidate in ["bug!?", "bug!", "bu", "bug", "bu", "bug!", "zzz", "ug"] {
    _ = judge.offer(layout, candidate.bytes, file => {
      tested.push(file.utf8_lossy())
      file.contains("bug")
    })
  }

  expect tested == ["bu", "bug", "ug"] and judge.best == "bug".bytes and judge.tests_run == 4
}

test "the limit counts the test of the original" {
  layout = any_bytes()
  var judge = start(layout, "abc", 2, _ => true).0
  expect judge.offer(layout, "ab".bytes, _ => true) is not none and not judge.was_cut_short
  expect judge.offer(layout, "a".bytes, _ => true) is none and judge.was_cut_short
  expect judge.best == "ab".bytes
}
