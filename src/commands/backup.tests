import file_details
import server/scenarios {
  CommandResult, check_concurrent, main_host, read_file_bytes, run_command, start_command,
  write_file,
}
import ../main {
  Harm, all_files, empty_list, harmed, printed, refusal, with_rated, with_small, with_tool,
}

const repack = "pack other.txt -o words.xwd --backup"
const not_packed = "it isn't a packed dictionary, so pack won't overwrite it"

fn dictionary_and(backup: Str) -> (List<u8>?, List<u8>?) {
  (read_file_bytes("words.xwd"), read_file_bytes(backup))
}

fn kept_as(name: Str) -> Text { "kept the old dictionary as \"{name}\"\n" }

fn backup_refusal(name: Str, reason: Str) -> CommandResult {
  refusal(2, "can't save the backup as \"{name}\": {reason}")
}

test "pack --backup goes back one step, however often a command is run" with scenarios {
  with_tool(() => {
    write_file("first.txt", "cat\ndog\n")
    write_file("second.txt", "EMU;70\ncat;60\n")
    write_file("third.txt", "owl;35\n")
    kept = kept_as("mine.old")
    expect run_command("pack first.txt -o mine.xwd --backup missing/mine.old")
      == CommandResult { stderr: "packed 2 words into 28 bytes\n" }

    expect run_command("pack second.txt -o mine.xwd --backup mine.old")
      == CommandResult { stderr: "{kept}packed 2 words into 30 bytes\n" }

    expect run_command("pack third.txt -o mine.xwd --backup mine.old")
      == CommandResult { stderr: "{kept}packed 1 word into 24 bytes\n" }

    expect run_command("pack - -o mine.xwd --backup mine.old", input: "owl;90\nOWL ; 35\n")
      == CommandResult { stderr: "packed 1 word into 24 bytes\n" }

    expect run_command("list mine.old --scores") == printed("cat;60\nemu;70\n")
    expect run_command("pack first.txt -o mine.xwd --backup missing/mine.old")
      == backup_refusal("missing/mine.old", "\"missing/mine.old\": no such file or folder")

    expect run_command("pack first.txt -o mine.xwd --backup ./mine.xwd")
      == backup_refusal("./mine.xwd", "it's the output itself")

    expect run_command("list mine.xwd --scores") == printed("owl;35\n")
    expect run_command("pack --help").stdout.contains("--backup OLD")
  })
}

test "a backup has the old bytes, even damaged ones, and outlasts a later pack" (rest: List<u8>)
    with scenarios {
  had = concat([each("XWD1", "XWD2"), rest])
  with_tool(() => {
    write_file("out", had)
    expect run_command("pack words.txt -o out --backup old").exit_code == 0
    expect read_file_bytes("out") == read_file_bytes("words.xwd")
    expect read_file_bytes("old") == had

    expect run_command("pack other.txt -o out").exit_code == 0
    expect read_file_bytes("old") == had
  })
}

test "if nothing would be lost, --backup makes no difference" with scenarios {
  out = each("new.xwd", "empty.xwd", "words.xwd", "other.txt", "/dev/null", "/dev/stdout")
  backup = each("old", "rated.xwd", "words.txt", "missing/old", out)
  with_rated(() => {
    write_file("empty.xwd", "")
    before = all_files()
    outcome = run_command("pack words.txt -o {out} --backup {backup}")
    after = all_files()
    expect after.all((name, contents) => name == out or before.get(name) == contents)
    expect run_command("pack words.txt -o {out}") == outcome
    expect all_files() == after
  })
}

test "a backup that's refused changes no file" with scenarios {
  (backup, reason) = each(
    ("words.xwd", "it's the output itself"),
    ("words.txt", not_packed),
    ("other.txt", not_packed),
    ("/dev/null", "it isn't a regular file"),
    ("folder", "it isn't a regular file"),
    ("rated.xwd", "\"rated.xwd\": access is denied"),
  )
  with_rated(() => {
    write_file("folder/file", "")
    main_host().run_function(() => file_details.chmod("rated.xwd", 0o400))
    before = all_files()
    expect run_command("{repack} {backup}") == backup_refusal(backup, reason)
    expect all_files() == before
  })
}

test "a list isn't overwritten by a backup, even if the words come from elsewhere" with scenarios {
  with_small(() => {
    before = all_files()
    expect run_command("pack - -o small.xwd --backup small.txt", input: "dog\n")
      == backup_refusal("small.txt", not_packed)

    expect all_files() == before
  })
}

test "a bad list or a read-only dictionary doesn't cost the earlier backup" with scenarios {
  with_rated(() => {
    before = all_files()
    expect run_command("pack - -o words.xwd --backup rated.xwd") == empty_list()

    main_host().run_function(() => file_details.chmod("words.xwd", 0o400))
    expect run_command("{repack} rated.xwd") == refusal(2, "\"words.xwd\": access is denied")
    expect all_files() == before
  })
}

// Backs up a dictionary with this harm over a sound backup, one with the same harm and an empty
// one.
fn expect_only_sound_backup_is_kept(harm: Harm) {
  (out, backup) = each(("words.xwd", "rated.xwd"), ("rated.xwd", "words.xwd"))
  with_rated(() => {
    (had, sound) = (harmed(out, harm), harmed(backup, :unharmed))
    for earlier in [sound, harmed(backup, harm), List<u8>()] {
      write_file(out, had)
      write_file(backup, earlier)
      expect run_command("list {out}").exit_code == if harm is :unharmed { 0 } else { 4 }
      expect (run_command("list {backup}").exit_code == 0) == (earlier == sound)

      before = all_files()
      outcome = run_command("pack - -o {out} --backup {backup}", input: "dog;60\n")
      if earlier == sound and harm is not :unharmed {
        expect outcome
          == backup_refusal(backup, "the dictionary is damaged, and that backup is sound")
        expect all_files() == before
        expect run_command("pack - -o {out}", input: "dog;60\n").exit_code == 0
      } else {
        expect outcome == CommandResult { stderr: "{kept_as(backup)}packed 1 word into 24 bytes\n" }
        expect read_file_bytes(backup) == had
      }

      expect run_command("list {out} --scores") == printed("dog;60\n")
    }
  })
}

test "a damaged dictionary replaces any backup but a sound one" (harm: Harm) with scenarios {
  expect_only_sound_backup_is_kept(harm)
}

test "even if it has lost only its last byte, or all but its mark" with scenarios {
  expect_only_sound_backup_is_kept(each(:cut(0), :garbled))
}

test "whatever fails, the dictionary that I had is whole under one of the names" with scenarios {
  backup = each("new.old", "rated.xwd")
  with_rated(() => {
    expect run_command("pack other.txt -o other.xwd").exit_code == 0
    (had, wanted) = (read_file_bytes("words.xwd"), read_file_bytes("other.xwd"))
    earlier = read_file_bytes(backup)

    outcome = simulate(() => run_command("{repack} {backup}"))
    expect [(had, earlier), (had, had), (wanted, had)].has(dictionary_and(backup))
    if outcome.exit_code == 0 { expect dictionary_and(backup) == (wanted, had) }

    // Running it again finishes the job, and doesn't cost the backup.
    expect run_command("{repack} {backup}").exit_code == 0
    expect dictionary_and(backup) == (wanted, had)
  })
}

test "a disk with no room for the backup leaves both files as they were" with scenarios {
  with_rated(() => {
    before = all_files()
    main_host().edit_disk(disk => disk.free_bytes = 0)
    expect run_command("{repack} rated.xwd")
      == backup_refusal("rated.xwd", "\"rated.xwd\": the disk is full")

    expect all_files() == before
  })
}

test "a backup is kept while another run reads it or does the same" with scenarios {
  other = each("list words.xwd", "list rated.xwd", "{repack} rated.xwd")
  reads: List<Text> = ["list words.xwd", "list rated.xwd"]

  // A run gives way if another saves the backup while it's doing so, and is then run again.
  with_rated(() => check_concurrent("{repack} rated.xwd", other, reads, busy: ["has changed"]))
}

test "two different packs at once keep the dictionary that I had, or each other's" with scenarios {
  with_rated(() => {
    expect run_command("pack other.txt -o other.xwd").exit_code == 0
    had = read_file_bytes("words.xwd")
    (first, second) = (read_file_bytes("other.xwd"), read_file_bytes("rated.xwd"))
    exit_codes = simulate(only: [], () => {
      one = start_command("{repack} old")
      another = start_command("pack rated.txt -o words.xwd --backup old")
      (one.wait_for_exit(1h), another.wait_for_exit(1h))
    })

    saved = dictionary_and("old")
    if exit_codes == (0, 2) {
      expect saved == (first, had)
    } else if exit_codes == (2, 0) {
      expect saved == (second, had)
    } else {
      expect exit_codes == (0, 0)
      expect [(first, had), (second, had), (first, second), (second, first)].has(saved)
    }
  })
}
