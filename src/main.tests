// These tests run the real main on a simulated machine.
import file_details
import server/scenarios {
  CommandResult, check_all_or_nothing, check_concurrent, main_host, read_file, read_file_bytes,
  run_command, start_command, write_file,
}
import tasks
import ./samples

const repack = "pack other.txt -o words.xwd --backup"

// Runs a test's commands on a machine that has two word lists, with the first one packed.
fn with_tool(scene: fn()) {
  scenarios.run(main, autostart: false, () => {
    write_file("words.txt", "cat\ncot\ncow\nore\nare\nwed\nted\n")
    write_file("other.txt", "emu\n")
    expect run_command("pack words.txt -o words.xwd").exit_code == 0
    scene()
  })
}

// The same, with a list of scored words packed as well.
fn with_rated(scene: fn()) {
  with_tool(() => {
    write_file(
      "rated.txt",
      "cot;90\nCAT;60\nted;10\nare;99\ncow;70\nore;55\nwed;80\nzinc;100\nza;30\noboe;48\nox;47\n"
        + " cot ; 0 \r\nTED;45\nare\n",
    )
    expect run_command("pack rated.txt -o rated.xwd").stderr.starts_with("packed 11 words")
    scene()
  })
}

fn all_files() -> Map<Text, List<u8>> { main_host().edit_disk(disk => copy disk.files) }

fn dictionary_and(backup: Str) -> (List<u8>?, List<u8>?) {
  (read_file_bytes("words.xwd"), read_file_bytes(backup))
}

fn refusal(exit_code: u8, message: Str) -> CommandResult {
  CommandResult { exit_code, stderr: "crossfill: {message}\n" }
}

fn overwrite_refusal(name: Str) -> CommandResult {
  refusal(2, "\"{name}\" isn't a packed dictionary, so pack won't overwrite it")
}

fn backup_refusal(name: Str, reason: Str) -> CommandResult {
  refusal(2, "can't save the backup as \"{name}\": {reason}")
}

test "invent prints a word on each line" with scenarios {
  with_tool(() => {
    expect run_command("invent 3 --seed 5")
      == CommandResult { stdout: invent.words(3, 5).join("\n") + "\n" }

    expect run_command("invent 0") == CommandResult {}
    expect run_command("invent -1").exit_code == 2
  })
}

test "a list is packed whatever its order and case, and can be listed again" with scenarios {
  with_tool(() => {
    expect run_command("pack - -o new.xwd", input: "\u{feff}Tops\r\nTAP\n\ntop\ntaps\ntap")
      == CommandResult { stderr: "packed 4 words into 26 bytes\n" }

    expect run_command("list new.xwd") == CommandResult { stdout: "tap\ntaps\ntop\ntops\n" }
  })
}

test "a pack that's refused changes no file" with scenarios {
  with_tool(() => {
    before = (read_file("words.txt"), read_file_bytes("words.xwd"))
    expect run_command("pack - -o words.xwd", input: "ant\nx-ray\n")
      == refusal(2, "line 2: a word can have only the letters A to Z")

    expect run_command("pack missing.txt -o words.xwd")
      == refusal(2, "\"missing.txt\": no such file or folder")

    expect run_command("pack words.txt -o ./words.txt")
      == refusal(2, "the packed file would overwrite the word list")

    expect (read_file("words.txt"), read_file_bytes("words.xwd")) == before
  })
}

test "pack doesn't save over a list that's piped to it, or over another list" with scenarios {
  with_tool(() => {
    list = read_file("words.txt") else panic("it was just written")
    expect run_command("pack - -o words.txt", input: list) == overwrite_refusal("words.txt")
    expect run_command("pack words.txt -o other.txt") == overwrite_refusal("other.txt")
    expect read_file("words.txt") == list
    expect read_file("other.txt") == "emu\n"
  })
}

test "a file is replaced just if it has no bytes or begins with a mark" (rest: List<u8>)
    with scenarios {
  starts = ["", "\n", "X", "XWD", "XWD1", "XWD2", "XWD0", "XWD3", "xwd1", " XWD1", "\u{feff}XWD1"]
  with_tool(
    () => for start in starts {
      for command in ["pack words.txt -o out", "pack - -o out"] {
        had = concat([start, rest])
        write_file("out", had)
        outcome = run_command(command, input: "cat\ncot\ncow\nore\nare\nwed\nted\n")
        if had is [] | ['X', 'W', 'D', '1' | '2', ..] {
          expect outcome.exit_code == 0
          expect read_file_bytes("out") == read_file_bytes("words.xwd")
        } else {
          expect outcome == overwrite_refusal("out")
          expect read_file_bytes("out") == had
        }
      }
    }
  )
}

test "a file that can be written but not read is left alone" with scenarios {
  had = each("", "emu\n", "XWD1")
  with_tool(() => {
    write_file("out", had)
    main_host().run_function(() => file_details.chmod("out", 0o200))
    expect run_command("pack words.txt -o out") == refusal(2, "\"out\": access is denied")
    expect read_file("out") == had
  })
}

test "a file that's saved while pack waits for its list is left alone" with scenarios {
  with_tool(() => {
    packing = start_command("pack - -o late.txt")
    packing.type_text("ant\n")
    _ = tasks.sleep(1s)
    write_file("late.txt", "emu\n")
    packing.close_input()
    expect packing.wait_for_exit(1m) == 2
    expect packing.stderr() == overwrite_refusal("late.txt").stderr
    expect read_file("late.txt") == "emu\n"
  })
}

test "an empty list doesn't wipe a good dictionary" with scenarios {
  input = each("", "\n  \r\n")
  with_tool(() => {
    expect run_command("pack - -o words.xwd", input: input) == refusal(2, "the word list is empty")
    expect run_command("list words.xwd")
      == CommandResult { stdout: "are\ncat\ncot\ncow\nore\nted\nwed\n" }
  })
}

test "a list is packed just if it has a word, from any source to any output" (picks: List<u8>)
    with scenarios {
  blank = picks.map(pick => " \t\r\n\u{c}"[Int(pick) % 5])
  list = concat([each("", byte_order_mark), blank])
  command = "pack {each("-", "list.txt")} -o"
  with_tool(() => {
    write_file("list.txt", list)
    before = all_files()
    for out in ["words.xwd", "new.xwd", "other.txt", "/dev/null", "/dev/stdout"] {
      expect run_command("{command} {out}", input: list) == refusal(2, "the word list is empty")
      expect all_files() == before
    }

    write_file("list.txt", list + ['a'])
    expect run_command("{command} words.xwd", input: list + ['a']).exit_code == 0
    expect run_command("list words.xwd") == CommandResult { stdout: "a\n" }
  })
}

test "a file of no words that was packed earlier still opens" with scenarios {
  with_tool(() => {
    write_file("none.xwd", concat(["XWD1", [0; 12], [0x16, 0xbb, 0x93, 0xc0]]))
    expect run_command("list none.xwd") == CommandResult {}
    expect run_command("match none.xwd c?t") == CommandResult { stdout: "c?t:\n" }
    expect run_command("fill none.xwd -", input: "...\n")
      == refusal(1, "this grid can't be filled from these words")
  })
}

test "whatever fails during a pack, the file is the old one or the new one" with scenarios {
  with_tool(() => check_all_or_nothing("pack other.txt -o words.xwd", reads: ["list words.xwd"]))
}

test "a file can be packed while another run reads or packs it" with scenarios {
  other = each("list words.xwd", "pack words.txt -o words.xwd")
  with_tool(() => check_concurrent("pack other.txt -o words.xwd", other, reads: ["list words.xwd"]))
}

test "match answers each pattern on a line, from the arguments or standard input" with scenarios {
  with_tool(() => {
    expect run_command("match words.xwd c?t .RE x?? ??")
      == CommandResult { stdout: "c?t: cat cot\n.RE: are ore\nx??:\n??:\n" }

    expect run_command("match words.xwd --count", input: "???\r\n\nx??\n".repeat(300))
      == CommandResult { stdout: "???: 7\nx??: 0\n".repeat(300) }

    expect run_command("match words.xwd", input: "C?T\n")
      == CommandResult { stdout: "C?T: cat cot\n" }

    expect run_command("match words.xwd c?t c*t")
      == refusal(2, "\"c*t\" isn't a pattern of letters and ? or . for blanks")
  })
}

test "it makes no difference which way the patterns are given" (picks: [[u8; 3]; 2])
    with scenarios {
  symbols = "????..cCoOtT3"
  texts = picks.map(own => own.map(pick => symbols[Int(pick) % symbols.size]).utf8_lossy())
  command = each("match words.xwd", "match words.xwd --count")
  with_tool(() => {
    expect run_command(command, input: texts.join("\n"))
      == run_command("{command} {texts.join(" ")}")
  })
}

test "fill prints the finished grid, or says why there isn't one" with scenarios {
  with_tool(() => {
    write_file("grid.txt", "..T\n...\nW..\n")
    expect run_command("fill words.xwd grid.txt") == CommandResult { stdout: "cat\nore\nwed\n" }

    expect run_command("fill words.xwd grid.txt --budget 5")
      == refusal(3, "the search budget ran out, though a fill may exist (see --budget)")

    expect run_command("fill words.xwd -", input: "x..\n")
      == refusal(1, "this grid can't be filled from these words")

    expect run_command("fill words.xwd -", input: "...\n.*.\n")
      == refusal(2, "row 2, column 2: expected a letter, # or .")
  })
}

test "fill refuses a grid whose rows aren't indented alike" with scenarios {
  with_tool(() => {
    for grid in ["c..\n ...\n  ..d\n", " ..t\n...\nw..\n"] {
      expect run_command("fill words.xwd -", input: grid)
        == refusal(2, "row 2 isn't indented like the first")
    }

    for grid in [" \n  ..T \r\n  ...\n  W..\t\n\n", "\u{feff}\t..t\n\t...\n\tw.."] {
      expect run_command("fill words.xwd -", input: grid)
        == CommandResult { stdout: "cat\nore\nwed\n" }
    }
  })
}

test "a damaged file is refused before anything is printed" with scenarios {
  command = each("list bad.xwd", "match bad.xwd c?t", "fill bad.xwd -")
  with_tool(() => {
    var file = read_file_bytes("words.xwd") else panic("it was just packed")
    write_file("bad.xwd", file[..file.size - 1])
    expect run_command(command) == refusal(4, "the dictionary is refused: it's truncated")

    file[14] ^= 1
    write_file("bad.xwd", file)
    expect run_command(command) == refusal(4, "the dictionary is refused: its checksum is wrong")

    write_file("bad.xwd", envelope.seal([0x60, 0b1111_1101], 1))
    expect run_command(command) == refusal(4, "the dictionary is refused: an arc points astray")
  })
}

test "list gives the scores, and leaves out the words under a floor" with scenarios {
  with_tool(() => {
    write_file("rated.xwd", envelope.seal(samples.automaton_of(["a", "at", "ox"]), 3, [100, 0, 60]))
    expect run_command("list rated.xwd") == CommandResult { stdout: "a\nat\nox\n" }
    expect run_command("list rated.xwd --scores")
      == CommandResult { stdout: "a;100\nat;0\nox;60\n" }
    expect run_command("list rated.xwd --min-score 60") == CommandResult { stdout: "a\nox\n" }
    expect run_command("list rated.xwd --min-score 100 --scores")
      == CommandResult { stdout: "a;100\n" }
  })
}

test "in a file without scores, every word scores 50" with scenarios {
  with_tool(() => {
    expect run_command("pack other.txt -o other.xwd").exit_code == 0
    expect run_command("list other.xwd --scores --min-score 50")
      == CommandResult { stdout: "emu;50\n" }
    expect run_command("list other.xwd --min-score 51") == CommandResult {}
  })
}

test "a floor is from 0 to 100" with scenarios {
  command = each("list words.xwd", "match words.xwd", "fill words.xwd -")
  with_tool(
    () => for floor in ["101", "256", "-1", "5.5", "high"] {
      outcome = run_command("{command} --min-score {floor}", input: "...\n")
      expect outcome.exit_code == 2
        and outcome.stdout == ""
        and outcome.stderr.contains("--min-score")
    }
  )
}

test "a floor that's out of range is told that 100 is the top" with scenarios {
  floor = each(-1, 256)
  with_tool(() => {
    expect run_command("list words.xwd --min-score {floor}")
      == refusal(2, "--min-score must be 0 to 100 (see --help)")
  })
}

test "every command takes any floor in the range, and gives that range for any other" (floor: Int)
    with scenarios {
  with_tool(
    () => for command in ["list words.xwd", "match words.xwd", "fill words.xwd -"] {
      outcome = run_command("{command} --min-score {floor}", input: "cat\n")
      if 0 <= floor <= 100 {
        expect outcome.exit_code == 0
      } else {
        expect outcome == refusal(2, "--min-score must be 0 to 100 (see --help)")
      }
    }
  )
}

test "each word keeps its last score, and a bad score changes no file" with scenarios {
  with_rated(() => {
    expect run_command("pack - -o rated.xwd", input: "cat;60\nemu;101\n")
      == refusal(2, "line 2: a semicolon has to be followed by a score from 0 to 100")

    expect run_command("list rated.xwd --scores").stdout
      == "are;50\ncat;60\ncot;0\ncow;70\noboe;48\nore;55\nox;47\nted;45\nwed;80\nza;30\nzinc;100\n"
  })
}

test "either kind of packed file can replace the other" with scenarios {
  (list, out) = each(("rated", "words.xwd"), ("words", "rated.xwd"))
  with_rated(() => {
    expect run_command("pack {list}.txt -o {out}").exit_code == 0
    expect read_file_bytes(out) == read_file_bytes("{list}.xwd")
  })
}

test "match leaves out the words under a floor, from counts too" with scenarios {
  with_rated(() => {
    expect run_command("match rated.xwd c??") == CommandResult { stdout: "c??: cat cot cow\n" }
    expect run_command("match rated.xwd --min-score 61 c??")
      == CommandResult { stdout: "c??: cow\n" }
    expect run_command("match rated.xwd --count --min-score 60 c?? ??")
      == CommandResult { stdout: "c??: 2\n??: 0\n" }
  })
}

test "match prints the scores, unless it's only counting" with scenarios {
  with_rated(() => {
    expect run_command("match rated.xwd --scores --min-score 60 c?? ?ed ??")
      == CommandResult { stdout: "c??: cat;60 cow;70\n?ed: wed;80\n??:\n" }

    expect run_command("match rated.xwd --scores co? ????")
      == CommandResult { stdout: "co?: cot;0 cow;70\n????: oboe;48 zinc;100\n" }

    expect run_command("match rated.xwd --scores --count c??")
      == CommandResult { stdout: "c??: 3\n" }
  })
}

test "fill favors the word with the higher score" with scenarios {
  with_rated(() => {
    expect run_command("fill rated.xwd -", input: "c..\n") == CommandResult { stdout: "cow\n" }
  })
}

test "fill keeps to a floor, apart from what the setter wrote in full" with scenarios {
  with_rated(() => {
    expect run_command("fill rated.xwd - --min-score 50", input: "..t\n...\nw..\n")
      == refusal(1, "this grid can't be filled from these words")

    expect run_command("fill rated.xwd - --min-score 50", input: "..t\n..e\nw.d\n")
      == CommandResult { stdout: "cat\nore\nwed\n" }

    expect run_command("fill words.xwd - --min-score 50", input: "c..").stdout == "cat\n"
    expect run_command("fill words.xwd - --min-score 51", input: "c..").exit_code == 1
  })
}

test "fill --best gives the weakest score, and says whether any could be higher" with scenarios {
  with_rated(() => {
    expect run_command("fill rated.xwd - --best", input: "....\n.###\n") == CommandResult {
      stdout: "oboe\nx###\n",
      stderr: "the weakest score is 47, which is the best possible\n",
    }

    expect run_command("fill rated.xwd - --best --budget 2", input: "....\n.###\n")
      == CommandResult {
        stdout: "zinc\na###\n",
        stderr: "the weakest score is 30, and the budget ran out, though a better fill may exist\n",
      }

    expect run_command("fill rated.xwd - --best", input: "cot\n") == CommandResult {
      stdout: "cot\n",
      stderr: "the weakest score is 100, which is the best possible\n",
    }

    expect run_command("fill rated.xwd - --best --min-score 48", input: "....\n.###\n")
      == refusal(1, "this grid can't be filled from these words")

    expect run_command("fill rated.xwd - --best --budget 1", input: "....\n.###\n")
      == refusal(3, "the search budget ran out, though a fill may exist (see --budget)")
  })
}

test "fill --scores follows the grid with its entries" with scenarios {
  with_rated(() => {
    entries = "1 across cat;60\n4 across ore;55\n5 across wed;80\n"
      + "1 down cow;70\n2 down are;50\n3 down ted;45\n"
    expect run_command("fill rated.xwd - --min-score 50 --scores", input: "..t\n..e\nw.d\n")
      == CommandResult { stdout: "cat\nore\nwed\n\n{entries}" }

    expect run_command("fill rated.xwd - --best --min-score 1 --scores", input: "....\n.###").stdout
      == "oboe\nx###\n\n1 across oboe;48\n1 down ox;47\n"

    expect run_command("fill words.xwd - --scores", input: "c..").stdout
      == "cat\n\n1 across cat;50\n"
    expect run_command("fill words.xwd - --scores", input: "a#").stdout == "a#\n\n"
  })
}

test "a file whose scores are damaged is refused" with scenarios {
  command = each("list bad.xwd", "match bad.xwd c?t", "fill bad.xwd -")
  with_rated(() => {
    var file = read_file_bytes("rated.xwd") else panic("it was just packed")
    file[file.size - 5] ^= 1
    write_file("bad.xwd", file)
    expect run_command(command) == refusal(4, "the dictionary is refused: its checksum is wrong")

    write_file("bad.xwd", envelope.seal(samples.automaton_of(["cat"]), 1, [101]))
    expect run_command(command) == refusal(4, "the dictionary is refused: it has a score above 100")
  })
}

test "pack --backup goes back one step, however often a command is run" with scenarios {
  with_tool(() => {
    write_file("first.txt", "cat\ndog\n")
    write_file("second.txt", "EMU;70\ncat;60\n")
    write_file("third.txt", "owl;35\n")
    kept = "kept the old dictionary as \"mine.old\"\n"
    expect run_command("pack first.txt -o mine.xwd --backup missing/mine.old")
      == CommandResult { stderr: "packed 2 words into 28 bytes\n" }

    expect run_command("pack second.txt -o mine.xwd --backup mine.old")
      == CommandResult { stderr: "{kept}packed 2 words into 30 bytes\n" }

    expect run_command("pack third.txt -o mine.xwd --backup mine.old")
      == CommandResult { stderr: "{kept}packed 1 word into 24 bytes\n" }

    expect run_command("pack - -o mine.xwd --backup mine.old", input: "owl;90\nOWL ; 35\n")
      == CommandResult { stderr: "packed 1 word into 24 bytes\n" }

    expect run_command("list mine.old --scores") == CommandResult { stdout: "cat;60\nemu;70\n" }
    expect run_command("pack first.txt -o mine.xwd --backup missing/mine.old")
      == backup_refusal("missing/mine.old", "\"missing/mine.old\": no such file or folder")

    expect run_command("pack first.txt -o mine.xwd --backup ./mine.xwd")
      == backup_refusal("./mine.xwd", "it's the output itself")

    expect run_command("list mine.xwd --scores") == CommandResult { stdout: "owl;35\n" }
    expect run_command("pack --help").stdout.contains("--backup OLD")
  })
}

test "a backup has the old bytes, even damaged ones, and outlasts a later pack" (rest: List<u8>)
    with scenarios {
  had = concat([each("XWD1", "XWD2"), rest])
  with_tool(() => {
    write_file("out", had)
    expect run_command("pack words.txt -o out --backup old").exit_code == 0
    expect read_file_bytes("out") == read_file_bytes("words.xwd")
    expect read_file_bytes("old") == had

    expect run_command("pack other.txt -o out").exit_code == 0
    expect read_file_bytes("old") == had
  })
}

test "if nothing would be lost, --backup makes no difference" with scenarios {
  out = each("new.xwd", "empty.xwd", "words.xwd", "other.txt", "/dev/null", "/dev/stdout")
  backup = each("old", "rated.xwd", "words.txt", "missing/old", out)
  with_rated(() => {
    write_file("empty.xwd", "")
    before = all_files()
    outcome = run_command("pack words.txt -o {out} --backup {backup}")
    after = all_files()
    expect after.all((name, contents) => name == out or before.get(name) == contents)
    expect run_command("pack words.txt -o {out}") == outcome
    expect all_files() == after
  })
}

test "a backup that's refused changes no file" with scenarios {
  not_packed = "it isn't a packed dictionary, so pack won't overwrite it"
  (backup, reason) = each(
    ("words.xwd", "it's the output itself"),
    ("words.txt", not_packed),
    ("other.txt", not_packed),
    ("/dev/null", "it isn't a regular file"),
    ("folder", "it isn't a regular file"),
    ("rated.xwd", "\"rated.xwd\": access is denied"),
  )
  with_rated(() => {
    write_file("folder/file", "")
    main_host().run_function(() => file_details.chmod("rated.xwd", 0o400))
    before = all_files()
    expect run_command("{repack} {backup}") == backup_refusal(backup, reason)
    expect all_files() == before
  })
}

test "a bad list or a read-only dictionary doesn't cost the earlier backup" with scenarios {
  with_rated(() => {
    before = all_files()
    expect run_command("pack - -o words.xwd --backup rated.xwd")
      == refusal(2, "the word list is empty")

    main_host().run_function(() => file_details.chmod("words.xwd", 0o400))
    expect run_command("{repack} rated.xwd") == refusal(2, "\"words.xwd\": access is denied")
    expect all_files() == before
  })
}

test "whatever fails, the dictionary that I had is whole under one of the names" with scenarios {
  backup = each("new.old", "rated.xwd")
  with_rated(() => {
    expect run_command("pack other.txt -o other.xwd").exit_code == 0
    (had, wanted) = (read_file_bytes("words.xwd"), read_file_bytes("other.xwd"))
    earlier = read_file_bytes(backup)

    outcome = simulate(() => run_command("{repack} {backup}"))
    expect [(had, earlier), (had, had), (wanted, had)].has(dictionary_and(backup))
    if outcome.exit_code == 0 { expect dictionary_and(backup) == (wanted, had) }

    // Running it again finishes the job, and doesn't cost the backup.
    expect run_command("{repack} {backup}").exit_code == 0
    expect dictionary_and(backup) == (wanted, had)
  })
}

test "a disk with no room for the backup leaves both files as they were" with scenarios {
  with_rated(() => {
    before = all_files()
    main_host().edit_disk(disk => disk.free_bytes = 0)
    expect run_command("{repack} rated.xwd")
      == backup_refusal("rated.xwd", "\"rated.xwd\": the disk is full")

    expect all_files() == before
  })
}

test "a backup is kept while another run reads it or does the same" with scenarios {
  other = each("list words.xwd", "list rated.xwd", "{repack} rated.xwd")
  reads: List<Text> = ["list words.xwd", "list rated.xwd"]

  // A run gives way if another saves the backup while it's doing so, and is then run again.
  with_rated(() => check_concurrent("{repack} rated.xwd", other, reads, busy: ["has changed"]))
}

test "two different packs at once keep the dictionary that I had, or each other's" with scenarios {
  with_rated(() => {
    expect run_command("pack other.txt -o other.xwd").exit_code == 0
    had = read_file_bytes("words.xwd")
    (first, second) = (read_file_bytes("other.xwd"), read_file_bytes("rated.xwd"))
    exit_codes = simulate(only: [], () => {
      one = start_command("{repack} old")
      another = start_command("pack rated.txt -o words.xwd --backup old")
      (one.wait_for_exit(1h), another.wait_for_exit(1h))
    })

    saved = dictionary_and("old")
    if exit_codes == (0, 2) {
      expect saved == (first, had)
    } else if exit_codes == (2, 0) {
      expect saved == (second, had)
    } else {
      expect exit_codes == (0, 0)
      expect [(first, had), (second, had), (first, second), (second, first)].has(saved)
    }
  })
}

test "a dictionary that's cut short doesn't take the place of a good backup" with scenarios {
  with_rated(() => {
    file = read_file_bytes("words.xwd") else panic("it was just packed")
    write_file("words.xwd", file[..file.size - 1])
    before = all_files()
    expect run_command("pack - -o words.xwd --backup rated.xwd", input: "dog\n")
      == backup_refusal("rated.xwd", "the dictionary is damaged, and that backup is sound")

    expect all_files() == before
  })
}

// The last two have a checksum that fits.
type Harm = unharmed | cut(u8) | flipped(u8) | extended(u8) | stray_arc | high_score

// The file keeps its mark.
fn harmed(name: Str, harm: Harm) -> List<u8> {
  var file = read_file_bytes(name) else panic("it was just packed")
  past_mark = file.size - envelope.mark_size
  match harm {
    :unharmed => {}
    :cut(at) => file.truncate(envelope.mark_size + Int(at) % past_mark)
    :flipped(at) => file[envelope.mark_size + Int(at) % past_mark] ^= 1
    :extended(byte) => file.push(byte)
    :stray_arc => return envelope.seal([0x60, 0b1111_1101], 1)
    :high_score => return envelope.seal(samples.automaton_of(["cat"]), 1, [101])
  }

  file
}

fn can_list(name: Str) -> Bool { run_command("list {name}").exit_code == 0 }

test "a backup that opens still opens after a pack, and no other holds one up" (harm: Harm)
    with scenarios {
  (out, backup) = each(("words.xwd", "rated.xwd"), ("rated.xwd", "words.xwd"))
  with_rated(() => {
    had = harmed(out, harm)
    for earlier in [harmed(backup, :unharmed), harmed(backup, harm), List<u8>()] {
      write_file(out, had)
      write_file(backup, earlier)
      (before, would_lose_backup) = (all_files(), can_list(backup) and not can_list(out))
      outcome = run_command("pack other.txt -o {out} --backup {backup}")
      if would_lose_backup {
        expect outcome
          == backup_refusal(backup, "the dictionary is damaged, and that backup is sound")
        expect all_files() == before
        expect run_command("pack other.txt -o {out}").exit_code == 0
      } else {
        expect outcome.exit_code == 0 and read_file_bytes(backup) == had
      }

      expect run_command("list {out}") == CommandResult { stdout: "emu\n" }
    }
  })
}

test "a damaged dictionary is backed up over a damaged backup, but not a sound one" with scenarios {
  with_tool(() => {
    write_file("mine.xwd", "XWD2 and then it was cut short")
    write_file("bad.old", "XWD1 is all that's right here")
    expect run_command("pack - -o good.old", input: "emu;70\nowl;35\n").exit_code == 0
    expect run_command("pack - -o mine.xwd --backup good.old", input: "dog\n")
      == backup_refusal("good.old", "the dictionary is damaged, and that backup is sound")

    expect run_command("list good.old --scores") == CommandResult { stdout: "emu;70\nowl;35\n" }
    expect run_command("list mine.xwd").exit_code == 4
    expect run_command("pack - -o mine.xwd --backup bad.old", input: "dog;60\n") == CommandResult {
      stderr: "kept the old dictionary as \"bad.old\"\npacked 1 word into 24 bytes\n",
    }

    expect run_command("list mine.xwd --scores") == CommandResult { stdout: "dog;60\n" }
  })
}

// Runs a test's commands on a machine that has just enough words for a square of 2 by 2.
fn with_small(scene: fn()) {
  with_tool(() => {
    write_file("small.txt", "AT;0\nan;70\nto;65\nno;80\ncat;60\ncot\n")
    expect run_command("pack small.txt -o small.xwd")
      == CommandResult { stderr: "packed 6 words into 43 bytes\n" }

    scene()
  })
}

test "a list isn't overwritten by a backup, even if the words come from elsewhere" with scenarios {
  with_small(() => {
    before = all_files()
    expect run_command("pack - -o small.xwd --backup small.txt", input: "dog\n")
      == backup_refusal("small.txt", "it isn't a packed dictionary, so pack won't overwrite it")

    expect all_files() == before
  })
}

test "any space separates patterns, and one that's invalid leaves all unanswered" with scenarios {
  with_small(() => {
    expect run_command("match small.xwd --count --min-score 60", input: "C.T ??\n\n????\n")
      == CommandResult { stdout: "C.T: 1\n??: 3\n????: 0\n" }

    expect run_command("match small.xwd c?t c*t")
      == refusal(2, "\"c*t\" isn't a pattern of letters and ? or . for blanks")
  })
}

test "fill uses no word twice, and refuses a blank that's in no slot" with scenarios {
  with_small(() => {
    expect run_command("fill small.xwd -", input: "cat#c.t#.o.\n")
      == refusal(1, "this grid can't be filled from these words")

    expect run_command("fill small.xwd -", input: "a.#.\n")
      == refusal(2, "row 1, column 4: this blank isn't in any slot")
  })
}

test "an entry that's written in full costs a try, but needn't reach the floor" with scenarios {
  with_small(() => {
    expect run_command("fill small.xwd - --min-score 60 --best --scores", input: "at\n..\n")
      == CommandResult {
        stdout: "at\nno\n\n1 across at;0\n3 across no;80\n1 down an;70\n2 down to;65\n",
        stderr: "the weakest score is 65, which is the best possible\n",
      }

    expect run_command("fill small.xwd - --budget 3", input: "at\n..\n")
      == refusal(3, "the search budget ran out, though a fill may exist (see --budget)")
  })
}
