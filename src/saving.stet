// Saves a packed dictionary, and backs up the one that it replaces. No other module changes a file.
import file_changes
import file_details
import io
import system { Disk }
import unix { FileControl, FileInfo }
import ./dictionary
import ./envelope

pub data WouldOverwriteFile { name: Text }
pub data BackupNotSaved { name: Text, reason: Text }

pub fn save(out: Path, contents: [u8], backup_path: Path?) {
  // No file is changed except by a save, and only once its path has been found safe to write, or by
  // removing a backup that's taken back.
  claim never uses files except [
    files.read,
    io.save_or_print,
    file_changes.Snapshot.replace_if_unchanged,
    file_changes.Snapshot.remove_if_unchanged,
    is_name_protected,
  ]

  claim before io.save_or_print(saved, _) {
    saved is some(path) and last is_safe_to_write(path) returned true
  }

  claim before file_changes.Snapshot.replace_if_unchanged(_, path) {
    last is_safe_to_write(path) returned true
  }

  claim if succeeds { name_to_save(out) returned _ and take_back never called }
  claim if succeeds and backup_path is some(backup) {
    after name_to_save(_) returned target { back_up(out: target, backup: backup) returned _ }
  }

  target = name_to_save(out)
  if not is_safe_to_write(target) { fail WouldOverwriteFile { name: out.display() } }

  if backup_path is some(backup) {
    save_with_backup(target, contents, backup)
  } else {
    io.save_or_print(target, add => add(contents))
  }
}

// This goes by name, since the file that a stream is redirected to may be named as the output too.
fn names_output_stream(path: Path) -> Bool {
  streams = [
    "/dev/stdout", "/dev/fd/1", "/proc/self/fd/1", "/dev/stderr", "/dev/fd/2", "/proc/self/fd/2",
  ]
  if streams.has(path.display()) { return true }

  // It's `invalid` if it isn't a link, and `denied` for another descriptor, such as /dev/fd/3.
  target = file_details.link_target(path) catch io.Error { reason: :invalid | :denied, .. } {
    return false
  }

  streams.has(target.utf8_lossy())
}

fn is_empty_or_packed(file: io.File) -> Bool {
  claim never uses files except [files.read]
  claim every contents: List<u8> {
    if succeeds and io.holds(file.name, contents) {
      result == (contents.size == 0 or contents.starts_with("XWD1") or contents.starts_with("XWD2"))
    }
  }

  start = file.read_exact(0, envelope.mark_size) else return file.read_exact(0, 1) is none
  envelope.is_mark(start)
}

fn is_safe_to_write(out: Path) -> Bool {
  // Only a regular file is replaced. A stream is just written to, even if it leads to one.
  io.stat(out)?.kind != :file or names_output_stream(out) or is_empty_or_packed(io.open(out))
}

// Whether a save to this path would put a new file in place of one that's there.
fn would_replace_file(path: Path) -> Bool {
  if io.stat(path)?.kind != :file { return false }

  // A stream that's redirected to a file looks like a link to it, but one that no save follows.
  io.stat_no_follow(path)?.kind == :file or Disk.save_target(path) is :other(_)
}

// If a link leads to the file that standard output or error is redirected to, a save writes to that
// stream, among what's there. Under its real name, the file is replaced. The program's limits
// refuse that name if the link only gets there through a descriptor, as /dev/fd/3 does.
fn name_to_save(out: Path) -> Path {
  stat = io.stat(out) else return out
  if stat.kind != :file or would_replace_file(out) or names_output_stream(out) { return out }

  // Even an empty file would get the totals, if it's standard error.
  would_be_mixed =
    io.is_same_file(out, "/dev/stderr") or (stat.size > 0 and io.is_same_file(out, "/dev/stdout"))
  if would_be_mixed and is_safe_to_write(out) { system.any_path(io.real_path(out)) } else { out }
}

// Whether the system keeps this user from replacing a file that they may write, as a folder's
// sticky bit does. Linux holds the removal of a folder to the same rules, and checks them before it
// sees that this is a file. So asking for one changes nothing.
fn is_name_protected(file: Path) -> Bool {
  claim never uses files except [files.read, FileInfo.open_parent, FileControl.remove_folder_in]

  path = file_details.resolve_link(file)
  name = path.name() else return false
  :ok(folder) = FileInfo.open_parent(path, :manage) else return false
  FileControl.remove_folder_in(folder, name.bytes) is :failed(:denied)
}

fn is_sound(file: [u8]) -> Bool {
  _ = dictionary.open(file) catch _ { return false }
  true
}

fn backup_failure(backup: Path, reason: Str) -> BackupNotSaved {
  BackupNotSaved { name: backup.display(), reason }
}

// What a backup's file holds, and what it held before, if it was there.
data BackupMade { contents: List<u8>, earlier: List<u8>? }

// Keeps the dictionary at `out` as `backup`. If nothing would be lost, it doesn't look at `backup`.
fn back_up(out: Path, new_contents: [u8], backup: Path) -> BackupMade? {
  // A backup has just the bytes that were read from the output, and is never spent on ones that
  // wouldn't be lost.
  claim before file_changes.Snapshot.replace_if_unchanged(_, path, kept) {
    path == backup and io.read(out) returned kept and kept.size > 0 and kept != new_contents
  }

  // Bytes that would be lost have been saved by the time this returns.
  claim if succeeds {
    after io.read(_) returned had {
      had.size == 0 or had == new_contents or file_changes.Snapshot.replace_if_unchanged returned _
    }
  }

  if not would_replace_file(out) { return none }

  // The bytes that are compared are the ones to keep, even if another pack replaces them meanwhile.
  contents = io.read(out)
  if contents.is_empty() or contents == new_contents { return none }

  if io.is_same_file(backup, out) { fail backup_failure(backup, "it's the output itself") }
  if io.stat(backup) is not none and not would_replace_file(backup) {
    fail backup_failure(backup, "it isn't a regular file")
  }

  if not is_safe_to_write(backup) {
    fail backup_failure(backup, "it isn't a packed dictionary, so pack won't overwrite it")
  }

  earlier = file_changes.snapshot(backup)
  if earlier.bytes is some(bytes) and not is_sound(contents) and is_sound(bytes) {
    fail backup_failure(backup, "the dictionary is damaged, and that backup is sound")
  }

  // Unlike `io.save`, this takes a mode, so a new backup of a private dictionary is private too.
  mode = (file_details.metadata_of(io.open(out)).mode & 0o666) | 0o600
  earlier.replace_if_unchanged(backup, contents, mode)
  io.print_error("kept the old dictionary as \"{backup.display()}\"")
  BackupMade { contents, earlier: earlier.bytes }
}

// Undoes `back_up`, unless its copy is needed after all because the output has changed.
fn take_back(out: Path, backup: Path, made: BackupMade) {
  if io.read(out) != made.contents or not is_safe_to_write(backup) { return }

  saved = file_changes.Snapshot { bytes: made.contents }
  if made.earlier is some(bytes) {
    saved.replace_if_unchanged(backup, bytes)
  } else {
    saved.remove_if_unchanged(file_details.resolve_link(backup))
  }

  io.print_error("put \"{backup.display()}\" back as it was")
}

fn save_with_backup(out: Path, contents: [u8], backup: Path) {
  // The output is only replaced once this closure succeeds. Saving the backup inside it means that
  // a read-only output doesn't cost the earlier backup.
  var made: BackupMade? = none
  io.save_or_print(out, add => {
    if would_replace_file(out) and is_name_protected(out) { fail io.error(out, :denied) }

    made = back_up(out, contents, backup) catch io.Error(e) { fail backup_failure(backup, "{e}") }
    add(contents)
  }) catch io.Error(refusal) {
    // Some refusals only come with the rename, as for a file that's mounted by itself.
    if refusal.reason is :denied | :busy and made is some(own) {
      take_back(out, backup, own) catch e { io.print_error("can't put back the backup: {e}") }
    }

    fail refusal
  }
}
