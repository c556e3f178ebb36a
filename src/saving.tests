// What a command can't be made to show. src/commands/ and the scripts in test/ have the rest.
import system { FakeDisk }
import ./samples { packed }

with Fs, Disk, FileInfo, FileControl = FakeDisk.new()

test "a backup isn't taken back once another run has replaced either file" {
  contents = packed(["cat", "cot"])
  earlier = each(none, packed(["owl;35"]))
  Fs.files["words.xwd"] = contents
  Fs.files["old"] = contents
  save(each("words.xwd", "old"), packed(["emu"]), none)

  before = copy Fs.files
  made = BackupChange { before: Snapshot { bytes: earlier }, after: contents }
  made.take_back("words.xwd", "old") catch io.Error { reason: :changed, .. } {}
  expect Fs.files == before
}
