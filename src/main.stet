// The crossfill command. This is the only module that reads or writes files.
import cli
import ./invent

// Packs word lists into small files, and fills crossword grids from them.
type Command =
  | invent(count: Size, InventOptions)  // print made-up, pronounceable words

data InventOptions {
  seed: Int = 1,  // another seed gives other words
}

Command is cli.Cli
InventOptions is cli.Cli { seed as "--seed N" }

fn print_invented(count: Size, options: InventOptions) {
  for word in invent.words(count, options.seed) { Console.print(word) }
}

fn main() -> u8 {
  command = cli.read<Command>("crossfill") catch e { return cli.report(e) }
  match command {
    :invent(count, options) => print_invented(count, options)
  }

  0
}
