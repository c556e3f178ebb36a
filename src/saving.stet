// Saves a packed dictionary, and backs up the one that it replaces. No other module changes a file.
// `kind_of` says what a path leads to. `name_to_save` says what happens to each kind of output, and
// `BackupChange.check` to each kind of backup.
import file_changes { Snapshot }
import file_details
import io
import system { Disk }
import unix { FileControl, FileInfo }
import ./dictionary
import ./envelope

pub data WouldOverwriteFile { name: Text }
pub data BackupNotSaved { name: Text, reason: Text }

// What a save would find at a path, after following any links.
type Kind =
  | new_name
  | stream      // standard output or error by name, or anything that isn't a regular file
  | dictionary  // a file that begins as a packed one does, even if it's damaged, or has no bytes
  | other_file
  // A file behind a link that no save follows, such as /dev/fd/3, or any link to the file that
  // standard output or error is redirected to. A save would write among what's there.
  | behind_descriptor

pub fn save(out: Path, contents: [u8], backup_path: Path?) {
  // No file is changed except by a save, and only once its path has been found safe to write, or by
  // removing a backup that's taken back.
  claim never uses files except [
    files.read,
    io.save_or_print,
    Snapshot.replace_if_unchanged,
    Snapshot.remove_if_unchanged,
    is_name_protected,
  ]

  claim before io.save_or_print(saved, _) { saved is some(path) and was_found_safe(path) }
  claim before Snapshot.replace_if_unchanged(_, path) {
    last kind_of(path) returned :new_name | :dictionary
  }

  claim if succeeds {
    name_to_save(out) returned _ and BackupChange.take_back never called
  }

  claim if succeeds and backup_path is some(backup) {
    after name_to_save(_) returned target { back_up(out: target, backup: backup) returned _ }
  }

  target = name_to_save(out)
  if backup_path is some(backup) {
    save_with_backup(target, contents, backup)
  } else {
    io.save_or_print(target, add => add(contents))
  }
}

spec fn was_found_safe(path: Path) -> Bool {
  last kind_of(path) returned :new_name | :stream | :dictionary
    or (last kind_of(path) returned :behind_descriptor
      and last is_empty_or_packed(file) returned true
      and file.name == path.display())
}

fn kind_of(path: Path) -> Kind {
  stat = io.stat(path) else return :new_name
  if stat.kind != :file or names_output_stream(path) { return :stream }
  if io.stat_no_follow(path)?.kind != :file and Disk.save_target(path) is :same {
    return :behind_descriptor
  }

  if is_empty_or_packed(io.open(path)) { :dictionary } else { :other_file }
}

// This goes by name, since the file that a stream is redirected to may be named as the output too.
fn names_output_stream(path: Path) -> Bool {
  streams = [
    "/dev/stdout", "/dev/fd/1", "/proc/self/fd/1", "/dev/stderr", "/dev/fd/2", "/proc/self/fd/2",
  ]
  if streams.has(path.display()) { return true }

  // It's `invalid` if it isn't a link, and `denied` for another descriptor, such as /dev/fd/3.
  target = file_details.link_target(path) catch io.Error { reason: :invalid | :denied, .. } {
    return false
  }

  streams.has(target.utf8_lossy())
}

fn is_empty_or_packed(file: io.File) -> Bool {
  claim never uses files except [files.read]
  claim every contents: List<u8> {
    if succeeds and io.holds(file.name, contents) {
      result == (contents.size == 0 or contents.starts_with("XWD1") or contents.starts_with("XWD2"))
    }
  }

  start = file.read_exact(0, envelope.mark_size) else return file.read_exact(0, 1) is none
  envelope.is_mark(start)
}

// Refuses an output that has to be left alone. Otherwise it returns the name under which a save
// makes a new file, simply writes to a stream or replaces a dictionary.
fn name_to_save(out: Path) -> Path {
  claim if succeeds { was_found_safe(result) }

  refusal = WouldOverwriteFile { name: out.display() }
  match kind_of(out) {
    :new_name | :stream | :dictionary => out
    :other_file => fail refusal
    :behind_descriptor => {
      if not is_empty_or_packed(io.open(out)) { fail refusal }
      if not would_be_mixed(out) { return out }

      // Under its real name, the file is replaced. The program's limits refuse that name if the
      // link only gets there through a descriptor, as /dev/fd/3 does.
      real_name = system.any_path(io.real_path(out))
      if kind_of(real_name) is not :new_name | :dictionary { fail refusal }
      real_name
    }
  }
}

// Whether writing to the stream that's redirected to this file would leave other bytes in it. Even
// an empty file would get the totals, if it's standard error.
fn would_be_mixed(file: Path) -> Bool {
  io.is_same_file(file, "/dev/stderr")
    or (io.is_same_file(file, "/dev/stdout") and io.stat(file)?.size != 0)
}

// Saves the backup once the new dictionary's file has been opened, and before that takes the
// output's name. So a read-only output is refused before it can cost the earlier backup, as is a
// protected name. Other refusals only come with the rename, as for a file that's mounted by itself,
// and then the backup is taken back.
fn save_with_backup(out: Path, contents: [u8], backup: Path) {
  var change: BackupChange? = none
  io.save_or_print(out, add => {
    if would_be_replaced(out) and is_name_protected(out) { fail io.error(out, :denied) }

    change = back_up(out, contents, backup) catch io.Error(e) { fail backup_failure(backup, "{e}") }
    add(contents)
  }) catch io.Error(refusal) {
    if refusal.reason is :denied | :busy and change is some(made) {
      made.take_back(out, backup) catch e { io.print_error("can't put back the backup: {e}") }
    }

    fail refusal
  }
}

fn would_be_replaced(out: Path) -> Bool { kind_of(out) is :dictionary | :other_file }

// Whether the system keeps this user from replacing a file that they may write, as a folder's
// sticky bit does. Linux holds the removal of a folder to the same rules, and checks them before it
// sees that this is a file. So asking for one changes nothing.
fn is_name_protected(file: Path) -> Bool {
  claim never uses files except [files.read, FileInfo.open_parent, FileControl.remove_folder_in]

  path = file_details.resolve_link(file)
  name = path.name() else return false
  :ok(folder) = FileInfo.open_parent(path, :manage) else return false
  FileControl.remove_folder_in(folder, name.bytes) is :failed(:denied)
}

// Keeps the dictionary at `out` as `backup`. If nothing would be lost, it doesn't look at `backup`.
fn back_up(out: Path, new_contents: [u8], backup: Path) -> BackupChange? {
  // A backup has just the bytes that were read from the output, and is never spent on ones that
  // wouldn't be lost.
  claim before Snapshot.replace_if_unchanged(_, path, kept) {
    path == backup and io.read(out) returned kept and kept.size > 0 and kept != new_contents
  }

  // Bytes that would be lost have been saved by the time this returns.
  claim if succeeds {
    after io.read(_) returned had {
      had.size == 0 or had == new_contents or Snapshot.replace_if_unchanged returned _
    }
  }

  if not would_be_replaced(out) { return none }

  // The bytes that are compared are the ones to keep, even if another pack replaces them meanwhile.
  contents = io.read(out)
  if contents.is_empty() or contents == new_contents { return none }

  change = BackupChange.check(out, contents, backup)
  change.make(out, backup)
  change
}

// What a backup's file holds before the dictionary is copied there, and after.
data BackupChange { before: Snapshot, after: List<u8> }

// Has all the reasons to refuse a backup, and changes nothing.
fn BackupChange.check(out: Path, take contents: List<u8>, backup: Path) -> BackupChange {
  claim never uses files except [files.read]

  if io.is_same_file(backup, out) { fail backup_failure(backup, "it's the output itself") }

  match kind_of(backup) {
    :new_name | :dictionary => {}
    :stream | :behind_descriptor => fail backup_failure(backup, "it isn't a regular file")
    :other_file =>
      fail backup_failure(backup, "it isn't a packed dictionary, so pack won't overwrite it")
  }

  before = file_changes.snapshot(backup)
  if before.bytes is some(earlier) and not is_sound(contents) and is_sound(earlier) {
    fail backup_failure(backup, "the dictionary is damaged, and that backup is sound")
  }

  BackupChange { before, after: contents }
}

fn BackupChange.make(self, out: Path, backup: Path) {
  // Unlike `io.save`, this takes a mode, so a new backup of a private dictionary is private too.
  mode = (file_details.metadata_of(io.open(out)).mode & 0o666) | 0o600
  @before.replace_if_unchanged(backup, @after, mode)
  io.print_error("kept the old dictionary as \"{backup.display()}\"")
}

// Undoes `make`, unless its copy is needed after all because the output has changed.
fn BackupChange.take_back(self, out: Path, backup: Path) {
  if io.read(out) != @after or kind_of(backup) is not :new_name | :dictionary { return }

  saved = Snapshot { bytes: @after }
  if @before.bytes is some(earlier) {
    saved.replace_if_unchanged(backup, earlier)
  } else {
    saved.remove_if_unchanged(file_details.resolve_link(backup))
  }

  io.print_error("put \"{backup.display()}\" back as it was")
}

fn is_sound(file: [u8]) -> Bool {
  _ = dictionary.open(file) catch _ { return false }
  true
}

fn backup_failure(backup: Path, reason: Str) -> BackupNotSaved {
  BackupNotSaved { name: backup.display(), reason }
}
