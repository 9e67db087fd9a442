import system { FakeDisk, FakeLog, FakeStdout }

with Fs, Disk, FileInfo, FileControl = FakeDisk.new()

test "the demo saves its three pictures, and has every tile by the second" {
  set_time_limit(120s)
  var stdout = FakeStdout.new()
  with Console = edit stdout, Log = FakeLog.new() { _ = main() }
  expect stdout.out.utf8_lossy().lines()[1] == "tmp/drive-55.bmp: 2 pins, 0 tiles to fetch"
  for step in [4, 55, 85] {
    expect Fs.files["tmp/drive-{step}.bmp"].size == 54 + 4 * 540 * 960

    // The car is on what remains of the route.
    expect Fs.files["tmp/drive-{step}.bmp"].le32(54 + 4 * (720 * 540 + 270)) == 0xff1a_73e8
  }

  // After the turn, the pin at the route's end waits at the left edge.
  expect Fs.files["tmp/drive-85.bmp"].le32(54 + 4 * (433 * 540 + 11)) == 0xff43_a047
}
