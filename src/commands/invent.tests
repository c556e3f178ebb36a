import server/scenarios { CommandResult, run_command }
import ../invent
import ../main { printed, with_tool }

test "invent prints a word on each line" with scenarios {
  with_tool(() => {
    expect run_command("invent 3 --seed 5") == printed(invent.words(3, 5).join("\n") + "\n")

    expect run_command("invent 0") == CommandResult {}
    expect run_command("invent -1").exit_code == 2
  })
}
