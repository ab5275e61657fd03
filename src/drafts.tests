import system { FakeDisk }

with Fs, Disk, FileInfo, FileControl = FakeDisk.new()

test "on a disk with no locks, a hidden file that was left doesn't hold up a pack" {
  Fs.files["in"] = []
  Fs.files[".out.19f79b1921bbcfff.saving~"] = []
  Disk.draft_in_turn.answer_next(:failed(:busy))
  Disk.is_locked.answer_next(:failed(:unsupported))
  Draft.open("out", io.open("in"), :pack).publish()
  expect Disk.draft_in_turn.calls.size == 1 and io.exists("out")
}
