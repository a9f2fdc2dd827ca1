test "a stride goes just as far as is possible, in few steps" {
  possible = each(0..300)
  var stride = Stride.new(1), gone = 0, steps = 0
  while not stride.is_done() {
    is_too_far = gone + stride.length > possible
    if not is_too_far { gone += stride.length }
    stride.adjust(stride.length, is_too_far)
    steps += 1
  }

  expect gone == possible and steps < 2 * (possible + 1).bit_width()
}
