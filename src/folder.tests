import system { FakeDisk }

with Fs, Disk, FileInfo, FileControl = FakeDisk.new()

test "any meeting that's saved is loaded as it was" (meeting: Meeting) {
  _lock = reserve("review")
  expect load("review") is none
  save("review", meeting)
  expect load("review") == meeting
}
