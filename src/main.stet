// The crossfill command. Only this module and src/saving.stet use files.
import cli
import io
import system
import ./dictionary { Dictionary }
import ./envelope
import ./filler
import ./flaws
import ./grids
import ./invent
import ./matcher
import ./packer
import ./patterns
import ./saving
import ./scores { Score }
import ./search
import ./surveys { Source }
import ./words

// Packs word lists into small files, and fills crossword grids from them.
type Command =
  | invent(count: Size, InventOptions)        // print made-up, pronounceable words
  | pack(words: cli.FileOrDash, PackOptions)  // pack a list with WORD or WORD;SCORE on each line
  | list(dictionary: cli.File, ListOptions)   // print every word in a packed file
  // find the words that fit patterns such as c?t (by default, from standard input)
  | match(dictionary: cli.File, patterns: List<Text>, MatchOptions)
  // fill a grid that has # for a block, . for a blank and any letters to keep
  | fill(dictionary: cli.File, grid: cli.FileOrDash, FillOptions)

data InventOptions {
  seed: Int = 1,  // another seed gives other words
}

data PackOptions {
  out: cli.File,      // where to save the packed file
  backup: cli.File?,  // keep the dictionary that's replaced as OLD, unless nothing would be lost
}

// This isn't a Score, since a number that doesn't fit a byte would be told a byte's range.
type Floor = Int where 0 <= it <= scores.highest

data ListOptions {
  scores: Bool,          // print each word with its score, as in cat;60
  min_score: Floor = 0,  // leave out the words that score less
}

data MatchOptions {
  count: Bool,           // print how many words fit, and not the words
  scores: Bool,          // print each word with its score, as in cat;60
  min_score: Floor = 0,  // leave out the words that score less
}

data FillOptions {
  budget: Size = 10_000,  // give up after trying this many words
  min_score: Floor = 0,   // choose no word that scores less
  best: Bool,             // make the weakest score as high as the budget allows
  scores: Bool,           // follow the grid with its entries and their scores
}

Command is cli.Cli
InventOptions is cli.Cli { seed as "--seed N" }
PackOptions is cli.Cli { out as "-o --out DICTIONARY", backup as "--backup OLD" }
ListOptions is cli.Cli { min_score as "--min-score N" }
MatchOptions is cli.Cli { count as "-c --count", min_score as "--min-score N" }
FillOptions is cli.Cli { budget as "--budget N", min_score as "--min-score N" }

table Exit      | code: u8 {
  impossible    | 1
  bad_input     | 2
  out_of_budget | 3
  damaged       | 4
}

type WouldOverwriteList {}
type EmptyList {}
type NotAPattern { text: Text }
type OutputLost {}

const byte_order_mark = "\u{feff}"

// No file is changed except by a save.
claim never uses files except [files.read, saving.save]

fn print_invented(count: Size, options: InventOptions) {
  io.with_stdout(
    add => for word in invent.words(count, options.seed) {
      add(word)
      add("\n")
    }
  )
}

// Reads standard input if there's no path. Some editors begin a file with a byte-order mark.
fn read_input(path: Path?) -> List<u8> {
  var text = io.reader_or_stdin(path).read_all()
  if text.starts_with(byte_order_mark) { text.remove_range(0, byte_order_mark.size) }
  text
}

fn would_overwrite_list(list_path: Path?, out: Path) -> Bool {
  if list_path is some(path) { return io.is_same_file(path, out) }

  // Standard input may be redirected from the output. A terminal or a socket can safely be both.
  io.stat(out)?.kind == :file and io.is_same_file("/dev/stdin", out)
}

fn pack(list_path: Path?, out: Path, backup_path: Path?) {
  claim if succeeds { saving.save(out: out, backup_path: backup_path) returned _ }

  if would_overwrite_list(list_path, out) { fail WouldOverwriteList {} }

  list = words.parse_list(read_input(list_path))
  if list.count == 0 { fail EmptyList {} }

  file = packer.pack(list)

  // Opening the file checks it, so one that would be refused later never replaces a good one.
  packed = dictionary.open(file) catch _ { panic("the packer wrote a damaged file") }

  // Only now is the output judged, since it may have changed while the list was arriving.
  saving.save(out, packed.file(), backup_path)

  words_packed = Int(packed.word_count).with_noun("word", "words")
  io.print_error("packed {words_packed} into {packed.file().size.with_commas()} bytes")
}

fn print_words(path: Path, options: ListOptions) {
  opened = dictionary.open(io.read(path))
  io.with_stdout(add => search.each_word(opened, (word, score) => {
    if score < options.min_score { return }

    add(word)
    if options.scores { add(";{score}") }
    add("\n")
  }))
}

fn print_matches(path: Path, given: [Text], options: MatchOptions) {
  opened = dictionary.open(io.read(path))
  input = if given.is_empty() { read_input(none) } else { List<u8>() }
  texts = if given.is_empty() { input.words().list() } else { given.map(text => text.bytes) }
  queries =
    texts.map(text => patterns.parse(text) else fail NotAPattern { text: text.utf8_lossy() })

  io.with_stdout(add => if options.count {
    add(matcher.count_lines(opened, queries, Score(options.min_score)))
  } else {
    // Once output is lost, this only has to stop, and `with_stdout` fails with the reason.
    matcher.word_lines(
      opened,
      queries,
      Score(options.min_score),
      options.scores,
      matcher.Limits {},
      print_piece,
    ) catch OutputLost(_) {}
  })
}

// This stands in for `with_stdout`'s `add`, which can't be called beside a parallel loop.
fn print_piece(bytes: [u8]) {
  Stdout.write(bytes)

  // Output that's only waiting for a slow reader isn't lost.
  if Stdout.flush() is :failed(reason) and reason is not :busy { fail OutputLost {} }
}

fn print_filled(path: Path, grid_path: Path?, options: FillOptions) {
  opened = dictionary.open(io.read(path))
  puzzle = grids.parse(read_input(grid_path))
  source = Source { dictionary: opened, min_score: Score(options.min_score) }
  if not options.best {
    filled = filler.fill(puzzle, source, options.budget)
    return print_grid(filled, opened, options.scores)
  }

  best = filler.fill_best(puzzle, source, options.budget)
  print_grid(best.grid, opened, options.scores)
  verdict = if best.is_best_possible {
    "which is the best possible"
  } else {
    "and the budget ran out, though a better fill may exist"
  }

  io.print_error("the weakest score is {best.weakest}, {verdict}")
}

fn print_grid(filled: grids.Grid, opened: Dictionary, with_scores: Bool) {
  io.with_stdout(add => {
    add(filled.render())
    if not with_scores { return }

    add("\n")
    for entry in filled.numbered_entries() {
      score = search.score_of(opened, entry.word) else panic("a finished grid's words are listed")
      add("{entry.number} {entry.direction.name} {entry.word.utf8_lossy()};{score}\n")
    }
  })
}

fn run(command: Command) {
  match command {
    :invent(count, options) => print_invented(count, options)
    :pack(list, options) => pack(list.path(), options.out.path(), options.backup?.path())
    :list(file, options) => print_words(file.path(), options)
    :match(file, given, options) => print_matches(file.path(), given, options)
    :fill(file, grid, options) => print_filled(file.path(), grid.path(), options)
  }
}

fn report(exit: Exit, message: Str) -> u8 {
  io.report(exit.code, "crossfill: {system.unquoted_line(message)}")
}

fn main() -> u8 {
  command = cli.read<Command>("crossfill") catch e { return cli.report(e) }
  run(command) catch failure {
    return match failure {
      io.Error(e) => report(:bad_input, "{e}")
      words.BadLine(e) => report(:bad_input, "line {e.number}: {e.mistake.message}")
      EmptyList(_) => report(:bad_input, "the word list is empty")
      packer.TooManyWords(_) => report(:bad_input, "a file can hold only {u32.max_value()} words")
      WouldOverwriteList(_) => report(:bad_input, "the packed file would overwrite the word list")
      saving.WouldOverwriteFile(e) =>
        report(:bad_input, "\"{e.name}\" isn't a packed dictionary, so pack won't overwrite it")
      saving.BackupNotSaved(e) =>
        report(:bad_input, "can't save the backup as \"{e.name}\": {e.reason}")
      NotAPattern(e) =>
        report(:bad_input, "\"{e.text}\" isn't a pattern of letters and ? or . for blanks")
      grids.BadGrid(e) => report(:bad_input, "{e}")
      filler.Unfilled(:impossible) =>
        report(:impossible, "this grid can't be filled from these words")
      filler.Unfilled(:out_of_budget) =>
        report(:out_of_budget, "the search budget ran out, though a fill may exist (see --budget)")
      envelope.Damage(e) => report(:damaged, "the dictionary is refused: {e.message}")
      flaws.Flaw(e) => report(:damaged, "the dictionary is refused: {e.message}")
    }
  }

  0
}
