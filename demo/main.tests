import system { FakeLog, FakeStdout }

test "the demo keeps only the bad pixel, its sprite and the palette" {
  var stdout = FakeStdout.new()
  code = with Console = edit stdout, Log = FakeLog.new() { main() }
  expect code == 0
  expect stdout.out.utf8_lossy() == """
    56824 bytes became 45, in 28 tests
      removed Archive.sprites[0] to [136]
      removed Archive.sprites[138] to [199]
      cut 10 bytes from Archive.sprites[137].name
      cut 255 bytes from Archive.sprites[137].pixels
    53505254010000002800000018000000
    2c00000001000000cccccccccccccccc
    cccccccccccccccc000000002a

    """
}
