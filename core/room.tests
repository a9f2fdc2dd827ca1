test "the room before padding is the largest cut that moves what follows within its own room" {
  alignment = Alignment(each(1, 2, 4, 8))
  (size, after) = (each(0..alignment), each(0..20))
  var sweep = Sweep { from: 0, room: Room { bytes: after } }
  sweep.pass_padding(size, alignment)

  // The padding ends at offset 64.
  cut = each(0..40)
  moved = 64 - (64 - size - cut).round_up(alignment)
  expect (cut <= sweep.room.bytes) == (moved <= after)
}
