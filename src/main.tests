// Runs the real main on a simulated machine. The tests of each command are in src/commands/, and
// this file has what they share, and the tests that span several commands.
import server/scenarios { CommandResult, main_host, read_file_bytes, run_command, write_file }
import ./samples

// Runs a test's commands on a machine that has two word lists, with the first one packed.
pub fn with_tool(scene: fn()) {
  scenarios.run(main, autostart: false, () => {
    write_file("words.txt", "cat\ncot\ncow\nore\nare\nwed\nted\n")
    write_file("other.txt", "emu\n")
    expect run_command("pack words.txt -o words.xwd").exit_code == 0
    scene()
  })
}

// The same, with a list of scored words packed as well.
pub fn with_rated(scene: fn()) {
  with_tool(() => {
    write_file(
      "rated.txt",
      "cot;90\nCAT;60\nted;10\nare;99\ncow;70\nore;55\nwed;80\nzinc;100\nza;30\noboe;48\nox;47\n"
        + " cot ; 0 \r\nTED;45\nare\n",
    )
    expect run_command("pack rated.txt -o rated.xwd").stderr.starts_with("packed 11 words")
    scene()
  })
}

// The same, with just enough scored words for a square of 2 by 2.
pub fn with_small(scene: fn()) {
  with_tool(() => {
    write_file("small.txt", "AT;0\nan;70\nto;65\nno;80\ncat;60\ncot\n")
    expect run_command("pack small.txt -o small.xwd")
      == CommandResult { stderr: "packed 6 words into 43 bytes\n" }

    scene()
  })
}

pub fn all_files() -> Map<Text, List<u8>> { main_host().edit_disk(disk => copy disk.files) }

pub fn printed(stdout: Str) -> CommandResult { CommandResult { stdout } }

pub fn refusal(exit_code: u8, message: Str) -> CommandResult {
  CommandResult { exit_code, stderr: "crossfill: {message}\n" }
}

pub fn empty_list() -> CommandResult { refusal(2, "the word list is empty") }

pub fn impossible() -> CommandResult { refusal(1, "this grid can't be filled from these words") }

// A place counts back from the file's last byte. The last two have a checksum that fits.
pub type Harm =
  | unharmed
  | cut(place: u8)
  | flipped(place: u8)
  | extended(byte: u8)
  | garbled
  | stray_arc
  | high_score

// Returns a damaged copy of a packed file, which still begins with a mark.
pub fn harmed(name: Str, harm: Harm) -> List<u8> {
  var file = read_file_bytes(name) else panic("it was just packed")
  (last, past_mark) = (file.size - 1, file.size - envelope.mark_size)
  match harm {
    :unharmed => {}
    :cut(place) => file.truncate(last - Int(place) % past_mark)
    :flipped(place) => file[last - Int(place) % past_mark] ^= 1
    :extended(byte) => file.push(byte)
    :garbled => return concat([file[..envelope.mark_size], " is all that's right here"])
    :stray_arc => return envelope.seal([0x60, 0b1111_1101], 1)
    :high_score => return envelope.seal(samples.automaton_of(["cat"]), 1, [101])
  }

  file
}

test "a file of no words that was packed earlier still opens" with scenarios {
  with_tool(() => {
    write_file("none.xwd", concat(["XWD1", [0; 12], [0x16, 0xbb, 0x93, 0xc0]]))
    expect run_command("list none.xwd") == CommandResult {}
    expect run_command("match none.xwd c?t") == printed("c?t:\n")
    expect run_command("fill none.xwd -", input: "...\n") == impossible()
  })
}

test "a damaged file is refused before anything is printed" with scenarios {
  command = each("list bad.xwd", "match bad.xwd c?t", "fill bad.xwd -")
  cases: List<(Text, Harm, Text)> = [
    ("words.xwd", :cut(0), "it's truncated"),
    ("words.xwd", :flipped(28), "its checksum is wrong"),  // in an arc
    ("words.xwd", :stray_arc, "an arc points astray"),
    ("rated.xwd", :flipped(4), "its checksum is wrong"),  // in the last score
    ("rated.xwd", :high_score, "it has a score above 100"),
  ]
  with_rated(
    () => for (name, harm, reason) in cases {
      write_file("bad.xwd", harmed(name, harm))
      expect run_command(command) == refusal(4, "the dictionary is refused: {reason}")
    }
  )
}

const commands_with_floors: List<Text> = ["list words.xwd", "match words.xwd", "fill words.xwd -"]

test "a floor is from 0 to 100, and any other is told that range" (drawn: Int) with scenarios {
  with_tool(
    () => for command in commands_with_floors {
      for floor in [drawn, -1, 101, 256] {
        outcome = run_command("{command} --min-score {floor}", input: "cat\n")
        if 0 <= floor <= 100 {
          expect outcome.exit_code == 0
        } else {
          expect outcome == refusal(2, "--min-score must be 0 to 100 (see --help)")
        }
      }
    }
  )
}

test "a floor has to be a whole number" with scenarios {
  command = "{each(commands_with_floors)} --min-score {each("5.5", "high")}"
  with_tool(() => {
    outcome = run_command(command, input: "...\n")
    expect outcome.exit_code == 2 and outcome.stdout == ""
    expect outcome.stderr.contains("--min-score")
  })
}
