import system { FakeDisk }

with Fs, Disk, FileInfo, FileControl = FakeDisk.new()

test "a file that's cut off after it was opened is never read as if it were whole" {
  io.make_folders("d")
  io.save("d/a", "1234")
  image = Image.open("d", "a", 4, stays_open: each(true, false))
  var bytes = [u8(0); 2]
  image.read(2, edit bytes)
  expect bytes[..] == "34".bytes

  io.open_to_write("d/a").resize(3)
  expect image.read(2, edit bytes) fails io.Error { reason: :changed, .. }
}
