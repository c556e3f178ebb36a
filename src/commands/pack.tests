// The tests of `pack --backup` are in backup.tests.
import file_details
import server/scenarios {
  CommandResult, check_all_or_nothing, check_concurrent, main_host, read_file, read_file_bytes,
  run_command, start_command, write_file,
}
import tasks
import ../main { all_files, empty_list, printed, refusal, with_rated, with_tool }

fn overwrite_refusal(name: Str) -> CommandResult {
  refusal(2, "\"{name}\" isn't a packed dictionary, so pack won't overwrite it")
}

test "a list is packed whatever its order and case, and can be listed again" with scenarios {
  with_tool(() => {
    expect run_command("pack - -o new.xwd", input: "\u{feff}Tops\r\nTAP\n\ntop\ntaps\ntap")
      == CommandResult { stderr: "packed 4 words into 26 bytes\n" }

    expect run_command("list new.xwd") == printed("tap\ntaps\ntop\ntops\n")
  })
}

test "each word keeps its last score, and a bad score changes no file" with scenarios {
  with_rated(() => {
    expect run_command("pack - -o rated.xwd", input: "cat;60\nemu;101\n")
      == refusal(2, "line 2: a semicolon has to be followed by a score from 0 to 100")

    expect run_command("list rated.xwd --scores").stdout
      == "are;50\ncat;60\ncot;0\ncow;70\noboe;48\nore;55\nox;47\nted;45\nwed;80\nza;30\nzinc;100\n"
  })
}

test "either kind of packed file can replace the other" with scenarios {
  (list, out) = each(("rated", "words.xwd"), ("words", "rated.xwd"))
  with_rated(() => {
    expect run_command("pack {list}.txt -o {out}").exit_code == 0
    expect read_file_bytes(out) == read_file_bytes("{list}.xwd")
  })
}

test "an empty list doesn't wipe a good dictionary" with scenarios {
  input = each("", "\n  \r\n")
  with_tool(() => {
    expect run_command("pack - -o words.xwd", input: input) == empty_list()
    expect run_command("list words.xwd") == printed("are\ncat\ncot\ncow\nore\nted\nwed\n")
  })
}

test "a list is packed just if it has a word, from any source to any output" (picks: List<u8>)
    with scenarios {
  blank = picks.map(pick => " \t\r\n\u{c}"[Int(pick) % 5])
  list = concat([each("", "\u{feff}"), blank])
  command = "pack {each("-", "list.txt")} -o"
  with_tool(() => {
    write_file("list.txt", list)
    before = all_files()
    for out in ["words.xwd", "new.xwd", "other.txt", "/dev/null", "/dev/stdout"] {
      expect run_command("{command} {out}", input: list) == empty_list()
      expect all_files() == before
    }

    write_file("list.txt", list + ['a'])
    expect run_command("{command} words.xwd", input: list + ['a']).exit_code == 0
    expect run_command("list words.xwd") == printed("a\n")
  })
}

test "a pack that's refused changes no file" with scenarios {
  with_tool(() => {
    before = (read_file("words.txt"), read_file_bytes("words.xwd"))
    expect run_command("pack - -o words.xwd", input: "ant\nx-ray\n")
      == refusal(2, "line 2: a word can have only the letters A to Z")

    expect run_command("pack missing.txt -o words.xwd")
      == refusal(2, "\"missing.txt\": no such file or folder")

    expect run_command("pack words.txt -o ./words.txt")
      == refusal(2, "the packed file would overwrite the word list")

    expect (read_file("words.txt"), read_file_bytes("words.xwd")) == before
  })
}

test "pack doesn't save over a list that's piped to it, or over another list" with scenarios {
  with_tool(() => {
    list = read_file("words.txt") else panic("it was just written")
    expect run_command("pack - -o words.txt", input: list) == overwrite_refusal("words.txt")
    expect run_command("pack words.txt -o other.txt") == overwrite_refusal("other.txt")
    expect read_file("words.txt") == list
    expect read_file("other.txt") == "emu\n"
  })
}

test "a file is replaced just if it has no bytes or begins with a mark" (rest: List<u8>)
    with scenarios {
  starts = ["", "\n", "X", "XWD", "XWD1", "XWD2", "XWD0", "XWD3", "xwd1", " XWD1", "\u{feff}XWD1"]
  with_tool(
    () => for start in starts {
      for command in ["pack words.txt -o out", "pack - -o out"] {
        had = concat([start, rest])
        write_file("out", had)
        outcome = run_command(command, input: "cat\ncot\ncow\nore\nare\nwed\nted\n")
        if had is [] | ['X', 'W', 'D', '1' | '2', ..] {
          expect outcome.exit_code == 0
          expect read_file_bytes("out") == read_file_bytes("words.xwd")
        } else {
          expect outcome == overwrite_refusal("out")
          expect read_file_bytes("out") == had
        }
      }
    }
  )
}

test "a file that can be written but not read is left alone" with scenarios {
  had = each("", "emu\n", "XWD1")
  with_tool(() => {
    write_file("out", had)
    main_host().run_function(() => file_details.chmod("out", 0o200))
    expect run_command("pack words.txt -o out") == refusal(2, "\"out\": access is denied")
    expect read_file("out") == had
  })
}

test "a file that's saved while pack waits for its list is left alone" with scenarios {
  with_tool(() => {
    packing = start_command("pack - -o late.txt")
    packing.type_text("ant\n")
    _ = tasks.sleep(1s)
    write_file("late.txt", "emu\n")
    packing.close_input()
    expect packing.wait_for_exit(1m) == 2
    expect packing.stderr() == overwrite_refusal("late.txt").stderr
    expect read_file("late.txt") == "emu\n"
  })
}

test "whatever fails during a pack, the file is the old one or the new one" with scenarios {
  with_tool(() => check_all_or_nothing("pack other.txt -o words.xwd", reads: ["list words.xwd"]))
}

test "a file can be packed while another run reads or packs it" with scenarios {
  other = each("list words.xwd", "pack words.txt -o words.xwd")
  with_tool(() => check_concurrent("pack other.txt -o words.xwd", other, reads: ["list words.xwd"]))
}
