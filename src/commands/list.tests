import server/scenarios { CommandResult, run_command, write_file }
import ../envelope
import ../main { printed, with_tool }
import ../samples

test "list gives the scores, and leaves out the words under a floor" with scenarios {
  with_tool(() => {
    write_file("rated.xwd", envelope.seal(samples.automaton_of(["a", "at", "ox"]), 3, [100, 0, 60]))
    expect run_command("list rated.xwd") == printed("a\nat\nox\n")
    expect run_command("list rated.xwd --scores") == printed("a;100\nat;0\nox;60\n")
    expect run_command("list rated.xwd --min-score 60") == printed("a\nox\n")
    expect run_command("list rated.xwd --min-score 100 --scores") == printed("a;100\n")
  })
}

test "in a file without scores, every word scores 50" with scenarios {
  with_tool(() => {
    expect run_command("pack other.txt -o other.xwd").exit_code == 0
    expect run_command("list other.xwd --scores --min-score 50") == printed("emu;50\n")
    expect run_command("list other.xwd --min-score 51") == CommandResult {}
  })
}
