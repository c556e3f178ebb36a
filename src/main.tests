// Runs the real main on a simulated machine. The tests of each command are in src/commands/, and
// this file has what they share, and the tests that span several commands.
import server/scenarios { CommandResult, main_host, read_file_bytes, run_command, write_file }
import ./samples

// Runs a test's commands on a machine that has two word lists, with the first one packed.
pub fn with_tool(scene: fn()) {
  scenarios.run(main, autostart: false, () => {
    write_file("words.txt", "cat\ncot\ncow\nore\nare\nwed\nted\n")
    write_file("other.txt", "emu\n")
    expect run_command("pack words.txt -o words.xwd").exit_code == 0
    scene()
  })
}

// The same, with a list of scored words packed as well.
pub fn with_rated(scene: fn()) {
  with_tool(() => {
    write_file(
      "rated.txt",
      "cot;90\nCAT;60\nted;10\nare;99\ncow;70\nore;55\nwed;80\nzinc;100\nza;30\noboe;48\nox;47\n"
        + " cot ; 0 \r\nTED;45\nare\n",
    )
    expect run_command("pack rated.txt -o rated.xwd").stderr.starts_with("packed 11 words")
    scene()
  })
}

// Runs a test's commands on a machine that has just enough words for a square of 2 by 2.
pub fn with_small(scene: fn()) {
  with_tool(() => {
    write_file("small.txt", "AT;0\nan;70\nto;65\nno;80\ncat;60\ncot\n")
    expect run_command("pack small.txt -o small.xwd")
      == CommandResult { stderr: "packed 6 words into 43 bytes\n" }

    scene()
  })
}

pub fn all_files() -> Map<Text, List<u8>> { main_host().edit_disk(disk => copy disk.files) }

pub fn refusal(exit_code: u8, message: Str) -> CommandResult {
  CommandResult { exit_code, stderr: "crossfill: {message}\n" }
}

test "a file of no words that was packed earlier still opens" with scenarios {
  with_tool(() => {
    write_file("none.xwd", concat(["XWD1", [0; 12], [0x16, 0xbb, 0x93, 0xc0]]))
    expect run_command("list none.xwd") == CommandResult {}
    expect run_command("match none.xwd c?t") == CommandResult { stdout: "c?t:\n" }
    expect run_command("fill none.xwd -", input: "...\n")
      == refusal(1, "this grid can't be filled from these words")
  })
}

test "a damaged file is refused before anything is printed" with scenarios {
  command = each("list bad.xwd", "match bad.xwd c?t", "fill bad.xwd -")
  with_tool(() => {
    var file = read_file_bytes("words.xwd") else panic("it was just packed")
    write_file("bad.xwd", file[..file.size - 1])
    expect run_command(command) == refusal(4, "the dictionary is refused: it's truncated")

    file[14] ^= 1
    write_file("bad.xwd", file)
    expect run_command(command) == refusal(4, "the dictionary is refused: its checksum is wrong")

    write_file("bad.xwd", envelope.seal([0x60, 0b1111_1101], 1))
    expect run_command(command) == refusal(4, "the dictionary is refused: an arc points astray")
  })
}

test "a file whose scores are damaged is refused" with scenarios {
  command = each("list bad.xwd", "match bad.xwd c?t", "fill bad.xwd -")
  with_rated(() => {
    var file = read_file_bytes("rated.xwd") else panic("it was just packed")
    file[file.size - 5] ^= 1
    write_file("bad.xwd", file)
    expect run_command(command) == refusal(4, "the dictionary is refused: its checksum is wrong")

    write_file("bad.xwd", envelope.seal(samples.automaton_of(["cat"]), 1, [101]))
    expect run_command(command) == refusal(4, "the dictionary is refused: it has a score above 100")
  })
}

test "a floor is from 0 to 100" with scenarios {
  command = each("list words.xwd", "match words.xwd", "fill words.xwd -")
  with_tool(
    () => for floor in ["101", "256", "-1", "5.5", "high"] {
      outcome = run_command("{command} --min-score {floor}", input: "...\n")
      expect outcome.exit_code == 2
        and outcome.stdout == ""
        and outcome.stderr.contains("--min-score")
    }
  )
}

test "a floor that's out of range is told that 100 is the top" with scenarios {
  floor = each(-1, 256)
  with_tool(() => {
    expect run_command("list words.xwd --min-score {floor}")
      == refusal(2, "--min-score must be 0 to 100 (see --help)")
  })
}

test "every command takes any floor in the range, and gives that range for any other" (floor: Int)
    with scenarios {
  with_tool(
    () => for command in ["list words.xwd", "match words.xwd", "fill words.xwd -"] {
      outcome = run_command("{command} --min-score {floor}", input: "cat\n")
      if 0 <= floor <= 100 {
        expect outcome.exit_code == 0
      } else {
        expect outcome == refusal(2, "--min-score must be 0 to 100 (see --help)")
      }
    }
  )
}
