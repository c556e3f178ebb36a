// The crossfill command. This is the only module that reads or writes files.
import cli
import file_changes
import file_details
import io
import system { Disk }
import unix { FileControl, FileInfo }
import ./dictionary { Dictionary }
import ./envelope
import ./filler
import ./flaws
import ./grids
import ./invent
import ./matcher
import ./packer
import ./patterns
import ./scores { Score }
import ./search
import ./words

// Packs word lists into small files, and fills crossword grids from them.
type Command =
  | invent(count: Size, InventOptions)        // print made-up, pronounceable words
  | pack(words: cli.FileOrDash, PackOptions)  // pack a list with WORD or WORD;SCORE on each line
  | list(dictionary: cli.File, ListOptions)   // print every word in a packed file
  // find the words that fit patterns such as c?t (by default, from standard input)
  | match(dictionary: cli.File, patterns: List<Text>, MatchOptions)
  // fill a grid that has # for a block, . for a blank and any letters to keep
  | fill(dictionary: cli.File, grid: cli.FileOrDash, FillOptions)

data InventOptions {
  seed: Int = 1,  // another seed gives other words
}

data PackOptions {
  out: cli.File,      // where to save the packed file
  backup: cli.File?,  // keep the dictionary that's replaced as OLD, unless nothing would be lost
}

// This isn't a Score, since a number that doesn't fit a byte would be told a byte's range.
type Floor = Int where 0 <= it <= scores.highest

data ListOptions {
  scores: Bool,          // print each word with its score, as in cat;60
  min_score: Floor = 0,  // leave out the words that score less
}

data MatchOptions {
  count: Bool,           // print how many words fit, and not the words
  scores: Bool,          // print each word with its score, as in cat;60
  min_score: Floor = 0,  // leave out the words that score less
}

data FillOptions {
  budget: Size = 10_000,  // give up after trying this many words
  min_score: Floor = 0,   // choose no word that scores less
  best: Bool,             // make the weakest score as high as the budget allows
  scores: Bool,           // follow the grid with its entries and their scores
}

Command is cli.Cli
InventOptions is cli.Cli { seed as "--seed N" }
PackOptions is cli.Cli { out as "-o --out DICTIONARY", backup as "--backup OLD" }
ListOptions is cli.Cli { min_score as "--min-score N" }
MatchOptions is cli.Cli { count as "-c --count", min_score as "--min-score N" }
FillOptions is cli.Cli { budget as "--budget N", min_score as "--min-score N" }

table Exit      | code: u8 {
  impossible    | 1
  bad_input     | 2
  out_of_budget | 3
  damaged       | 4
}

type WouldOverwriteList {}
type WouldOverwriteFile { name: Text }
type BackupNotSaved { name: Text, reason: Text }
type EmptyList {}
type NotAPattern { text: Text }
type OutputLost {}

const byte_order_mark = "\u{feff}"

// No file is changed except by a save, and only once its path has been found safe to write, or by
// removing a backup that's taken back.
claim never uses files except [
  files.read,
  io.save_or_print,
  file_changes.Snapshot.replace_if_unchanged,
  file_changes.Snapshot.remove_if_unchanged,
  is_name_protected,
]

claim before io.save_or_print(target, _) {
  target is some(path) and last is_safe_to_write(path) returned true
}

claim before file_changes.Snapshot.replace_if_unchanged(_, path) {
  last is_safe_to_write(path) returned true
}

fn print_invented(count: Size, options: InventOptions) {
  io.with_stdout(
    add => for word in invent.words(count, options.seed) {
      add(word)
      add("\n")
    }
  )
}

// Reads standard input if there's no path. Some editors begin a file with a byte-order mark.
fn read_input(path: Path?) -> List<u8> {
  var text = io.reader_or_stdin(path).read_all()
  if text.starts_with(byte_order_mark) { text.remove_range(0, byte_order_mark.size) }
  text
}

fn would_overwrite_list(list_path: Path?, out: Path) -> Bool {
  if list_path is some(path) { return io.is_same_file(path, out) }

  // Standard input may be redirected from the output. A terminal or a socket can safely be both.
  io.stat(out)?.kind == :file and io.is_same_file("/dev/stdin", out)
}

// This goes by name, since the file that a stream is redirected to may be named as the output too.
fn names_output_stream(path: Path) -> Bool {
  streams = [
    "/dev/stdout", "/dev/fd/1", "/proc/self/fd/1", "/dev/stderr", "/dev/fd/2", "/proc/self/fd/2",
  ]
  if streams.has(path.display()) { return true }

  // It's `invalid` if it isn't a link, and `denied` for another descriptor, such as /dev/fd/3.
  target = file_details.link_target(path) catch io.Error { reason: :invalid | :denied, .. } {
    return false
  }

  streams.has(target.utf8_lossy())
}

fn is_empty_or_packed(file: io.File) -> Bool {
  claim never uses files except [files.read]
  claim every contents: List<u8> {
    if succeeds and io.holds(file.name, contents) {
      result == (contents.size == 0 or contents.starts_with("XWD1") or contents.starts_with("XWD2"))
    }
  }

  start = file.read_exact(0, envelope.mark_size) else return file.read_exact(0, 1) is none
  envelope.is_mark(start)
}

fn is_safe_to_write(out: Path) -> Bool {
  // Only a regular file is replaced. A stream is just written to, even if it leads to one.
  io.stat(out)?.kind != :file or names_output_stream(out) or is_empty_or_packed(io.open(out))
}

// Whether a save to this path would put a new file in place of one that's there.
fn would_replace_file(path: Path) -> Bool {
  if io.stat(path)?.kind != :file { return false }

  // A stream that's redirected to a file looks like a link to it, but one that no save follows.
  io.stat_no_follow(path)?.kind == :file or Disk.save_target(path) is :other(_)
}

// If a link leads to the file that standard output or error is redirected to, a save writes to that
// stream, among what's there. Under its real name, the file is replaced. The program's limits
// refuse that name if the link only gets there through a descriptor, as /dev/fd/3 does.
fn name_to_save(out: Path) -> Path {
  stat = io.stat(out) else return out
  if stat.kind != :file or would_replace_file(out) or names_output_stream(out) { return out }

  // Even an empty file would get the totals, if it's standard error.
  would_be_mixed =
    io.is_same_file(out, "/dev/stderr") or (stat.size > 0 and io.is_same_file(out, "/dev/stdout"))
  if would_be_mixed and is_safe_to_write(out) { system.any_path(io.real_path(out)) } else { out }
}

// Whether the system keeps this user from replacing a file that they may write, as a folder's
// sticky bit does. Linux holds the removal of a folder to the same rules, and checks them before it
// sees that this is a file. So asking for one changes nothing.
fn is_name_protected(file: Path) -> Bool {
  claim never uses files except [files.read, FileInfo.open_parent, FileControl.remove_folder_in]

  path = file_details.resolve_link(file)
  name = path.name() else return false
  :ok(folder) = FileInfo.open_parent(path, :manage) else return false
  FileControl.remove_folder_in(folder, name.bytes) is :failed(:denied)
}

fn is_sound(file: [u8]) -> Bool {
  _ = dictionary.open(file) catch _ { return false }
  true
}

fn backup_failure(backup: Path, reason: Str) -> BackupNotSaved {
  BackupNotSaved { name: backup.display(), reason }
}

// What a backup's file holds, and what it held before, if it was there.
data BackupMade { contents: List<u8>, earlier: List<u8>? }

// Keeps the dictionary at `out` as `backup`. If nothing would be lost, it doesn't look at `backup`.
fn back_up(out: Path, new_contents: [u8], backup: Path) -> BackupMade? {
  // A backup has just the bytes that were read from the output, and is never spent on ones that
  // wouldn't be lost.
  claim before file_changes.Snapshot.replace_if_unchanged(_, path, kept) {
    path == backup and io.read(out) returned kept and kept.size > 0 and kept != new_contents
  }

  // Bytes that would be lost have been saved by the time this returns.
  claim if succeeds {
    after io.read(_) returned had {
      had.size == 0 or had == new_contents or file_changes.Snapshot.replace_if_unchanged returned _
    }
  }

  if not would_replace_file(out) { return none }

  // The bytes that are compared are the ones to keep, even if another pack replaces them meanwhile.
  contents = io.read(out)
  if contents.is_empty() or contents == new_contents { return none }

  if io.is_same_file(backup, out) { fail backup_failure(backup, "it's the output itself") }
  if io.stat(backup) is not none and not would_replace_file(backup) {
    fail backup_failure(backup, "it isn't a regular file")
  }

  if not is_safe_to_write(backup) {
    fail backup_failure(backup, "it isn't a packed dictionary, so pack won't overwrite it")
  }

  earlier = file_changes.snapshot(backup)
  if earlier.bytes is some(bytes) and not is_sound(contents) and is_sound(bytes) {
    fail backup_failure(backup, "the dictionary is damaged, and that backup is sound")
  }

  // Unlike `io.save`, this takes a mode, so a new backup of a private dictionary is private too.
  mode = (file_details.metadata_of(io.open(out)).mode & 0o666) | 0o600
  earlier.replace_if_unchanged(backup, contents, mode)
  io.print_error("kept the old dictionary as \"{backup.display()}\"")
  BackupMade { contents, earlier: earlier.bytes }
}

// Undoes `back_up`, unless its copy is needed after all because the output has changed.
fn take_back(out: Path, backup: Path, made: BackupMade) {
  if io.read(out) != made.contents or not is_safe_to_write(backup) { return }

  saved = file_changes.Snapshot { bytes: made.contents }
  if made.earlier is some(bytes) {
    saved.replace_if_unchanged(backup, bytes)
  } else {
    saved.remove_if_unchanged(file_details.resolve_link(backup))
  }

  io.print_error("put \"{backup.display()}\" back as it was")
}

fn save_with_backup(out: Path, contents: [u8], backup: Path) {
  // The output is only replaced once this closure succeeds. Saving the backup inside it means that
  // a read-only output doesn't cost the earlier backup.
  var made: BackupMade? = none
  io.save_or_print(out, add => {
    if would_replace_file(out) and is_name_protected(out) { fail io.error(out, :denied) }

    made = back_up(out, contents, backup) catch io.Error(e) { fail backup_failure(backup, "{e}") }
    add(contents)
  }) catch io.Error(refusal) {
    // Some refusals only come with the rename, as for a file that's mounted by itself.
    if refusal.reason is :denied | :busy and made is some(own) {
      take_back(out, backup, own) catch e { io.print_error("can't put back the backup: {e}") }
    }

    fail refusal
  }
}

fn pack(list_path: Path?, out: Path, backup_path: Path?) {
  claim if succeeds { name_to_save(out) returned _ and take_back never called }
  claim if succeeds and backup_path is some(backup) {
    after name_to_save(_) returned target { back_up(out: target, backup: backup) returned _ }
  }

  if would_overwrite_list(list_path, out) { fail WouldOverwriteList {} }

  list = words.parse_list(read_input(list_path))
  if list.count == 0 { fail EmptyList {} }

  file = packer.pack(list)

  // Opening the file checks it, so one that would be refused later never replaces a good one.
  packed = dictionary.open(file) catch _ { panic("the packer wrote a damaged file") }

  // This comes last, since the file may have changed while the list was arriving.
  target = name_to_save(out)
  if not is_safe_to_write(target) { fail WouldOverwriteFile { name: out.display() } }

  if backup_path is some(backup) {
    save_with_backup(target, packed.file(), backup)
  } else {
    io.save_or_print(target, add => add(packed.file()))
  }

  words_packed = Int(packed.word_count).with_noun("word", "words")
  io.print_error("packed {words_packed} into {packed.file().size.with_commas()} bytes")
}

fn print_words(path: Path, options: ListOptions) {
  opened = dictionary.open(io.read(path))
  io.with_stdout(add => search.each_word(opened, (word, score) => {
    if score < options.min_score { return }

    add(word)
    if options.scores { add(";{score}") }
    add("\n")
  }))
}

fn print_matches(path: Path, given: [Text], options: MatchOptions) {
  opened = dictionary.open(io.read(path))
  input = if given.is_empty() { read_input(none) } else { List<u8>() }
  texts = if given.is_empty() { input.words().list() } else { given.map(text => text.bytes) }
  queries =
    texts.map(text => patterns.parse(text) else fail NotAPattern { text: text.utf8_lossy() })

  io.with_stdout(add => if options.count {
    add(matcher.count_lines(opened, queries, Score(options.min_score)))
  } else {
    // Once output is lost, this only has to stop, and `with_stdout` fails with the reason.
    matcher.word_lines(
      opened,
      queries,
      Score(options.min_score),
      options.scores,
      matcher.Limits {},
      print_piece,
    ) catch OutputLost(_) {}
  })
}

// This stands in for `with_stdout`'s `add`, which can't be called beside a parallel loop.
fn print_piece(bytes: [u8]) {
  Stdout.write(bytes)

  // Output that's only waiting for a slow reader isn't lost.
  if Stdout.flush() is :failed(reason) and reason is not :busy { fail OutputLost {} }
}

fn print_filled(path: Path, grid_path: Path?, options: FillOptions) {
  opened = dictionary.open(io.read(path))
  puzzle = grids.parse(read_input(grid_path))
  if not options.best {
    filled = filler.fill(puzzle, opened, options.budget, Score(options.min_score))
    return print_grid(filled, opened, options.scores)
  }

  best = filler.fill_best(puzzle, opened, options.budget, Score(options.min_score))
  print_grid(best.grid, opened, options.scores)
  verdict = if best.is_best_possible {
    "which is the best possible"
  } else {
    "and the budget ran out, though a better fill may exist"
  }

  io.print_error("the weakest score is {best.weakest}, {verdict}")
}

fn print_grid(filled: grids.Grid, opened: Dictionary, with_scores: Bool) {
  io.with_stdout(add => {
    add(filled.render())
    if not with_scores { return }

    add("\n")
    for entry in filled.numbered_entries() {
      score = search.score_of(opened, entry.word) else panic("a finished grid's words are listed")
      add("{entry.number} {entry.direction.name} {entry.word.utf8_lossy()};{score}\n")
    }
  })
}

fn run(command: Command) {
  match command {
    :invent(count, options) => print_invented(count, options)
    :pack(list, options) => pack(list.path(), options.out.path(), options.backup?.path())
    :list(file, options) => print_words(file.path(), options)
    :match(file, given, options) => print_matches(file.path(), given, options)
    :fill(file, grid, options) => print_filled(file.path(), grid.path(), options)
  }
}

fn report(exit: Exit, message: Str) -> u8 {
  io.report(exit.code, "crossfill: {system.unquoted_line(message)}")
}

fn main() -> u8 {
  command = cli.read<Command>("crossfill") catch e { return cli.report(e) }
  run(command) catch failure {
    return match failure {
      io.Error(e) => report(:bad_input, "{e}")
      words.BadLine(e) => report(:bad_input, "line {e.number}: {e.mistake.message}")
      EmptyList(_) => report(:bad_input, "the word list is empty")
      packer.TooManyWords(_) => report(:bad_input, "a file can hold only {u32.max_value()} words")
      WouldOverwriteList(_) => report(:bad_input, "the packed file would overwrite the word list")
      WouldOverwriteFile(e) =>
        report(:bad_input, "\"{e.name}\" isn't a packed dictionary, so pack won't overwrite it")
      BackupNotSaved(e) => report(:bad_input, "can't save the backup as \"{e.name}\": {e.reason}")
      NotAPattern(e) =>
        report(:bad_input, "\"{e.text}\" isn't a pattern of letters and ? or . for blanks")
      grids.BadGrid(e) => report(:bad_input, "{e}")
      filler.Unfilled(:impossible) =>
        report(:impossible, "this grid can't be filled from these words")
      filler.Unfilled(:out_of_budget) =>
        report(:out_of_budget, "the search budget ran out, though a fill may exist (see --budget)")
      envelope.Damage(e) => report(:damaged, "the dictionary is refused: {e.message}")
      flaws.Flaw(e) => report(:damaged, "the dictionary is refused: {e.message}")
    }
  }

  0
}
