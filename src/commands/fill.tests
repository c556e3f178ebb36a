import server/scenarios { CommandResult, run_command, write_file }
import ../main { impossible, printed, refusal, with_rated, with_small, with_tool }

fn out_of_budget() -> CommandResult {
  refusal(3, "the search budget ran out, though a fill may exist (see --budget)")
}

test "fill prints the finished grid, or says why there isn't one" with scenarios {
  with_tool(() => {
    write_file("grid.txt", "..T\n...\nW..\n")
    expect run_command("fill words.xwd grid.txt") == printed("cat\nore\nwed\n")

    expect run_command("fill words.xwd grid.txt --budget 5") == out_of_budget()

    expect run_command("fill words.xwd -", input: "x..\n") == impossible()

    expect run_command("fill words.xwd -", input: "...\n.*.\n")
      == refusal(2, "row 2, column 2: expected a letter, # or .")
  })
}

test "fill refuses a grid whose rows aren't indented alike" with scenarios {
  with_tool(() => {
    for grid in ["c..\n ...\n  ..d\n", " ..t\n...\nw..\n"] {
      expect run_command("fill words.xwd -", input: grid)
        == refusal(2, "row 2 isn't indented like the first")
    }

    for grid in [" \n  ..T \r\n  ...\n  W..\t\n\n", "\u{feff}\t..t\n\t...\n\tw.."] {
      expect run_command("fill words.xwd -", input: grid) == printed("cat\nore\nwed\n")
    }
  })
}

test "fill uses no word twice, and refuses a blank that's in no slot" with scenarios {
  with_small(() => {
    expect run_command("fill small.xwd -", input: "cat#c.t#.o.\n") == impossible()

    expect run_command("fill small.xwd -", input: "a.#.\n")
      == refusal(2, "row 1, column 4: this blank isn't in any slot")
  })
}

test "fill favors the word with the higher score" with scenarios {
  with_rated(() => {
    expect run_command("fill rated.xwd -", input: "c..\n") == printed("cow\n")
  })
}

test "fill keeps to a floor, apart from what the setter wrote in full" with scenarios {
  with_rated(() => {
    expect run_command("fill rated.xwd - --min-score 50", input: "..t\n...\nw..\n") == impossible()

    expect run_command("fill rated.xwd - --min-score 50", input: "..t\n..e\nw.d\n")
      == printed("cat\nore\nwed\n")

    expect run_command("fill words.xwd - --min-score 50", input: "c..").stdout == "cat\n"
    expect run_command("fill words.xwd - --min-score 51", input: "c..").exit_code == 1
  })
}

test "an entry that's written in full costs a try, but needn't reach the floor" with scenarios {
  with_small(() => {
    expect run_command("fill small.xwd - --min-score 60 --best --scores", input: "at\n..\n")
      == CommandResult {
        stdout: "at\nno\n\n1 across at;0\n3 across no;80\n1 down an;70\n2 down to;65\n",
        stderr: "the weakest score is 65, which is the best possible\n",
      }

    expect run_command("fill small.xwd - --budget 3", input: "at\n..\n") == out_of_budget()
  })
}

test "fill --best gives the weakest score, and says whether any could be higher" with scenarios {
  with_rated(() => {
    expect run_command("fill rated.xwd - --best", input: "....\n.###\n") == CommandResult {
      stdout: "oboe\nx###\n",
      stderr: "the weakest score is 47, which is the best possible\n",
    }

    expect run_command("fill rated.xwd - --best --budget 2", input: "....\n.###\n")
      == CommandResult {
        stdout: "zinc\na###\n",
        stderr: "the weakest score is 30, and the budget ran out, though a better fill may exist\n",
      }

    expect run_command("fill rated.xwd - --best", input: "cot\n") == CommandResult {
      stdout: "cot\n",
      stderr: "the weakest score is 100, which is the best possible\n",
    }

    expect run_command("fill rated.xwd - --best --min-score 48", input: "....\n.###\n")
      == impossible()

    expect run_command("fill rated.xwd - --best --budget 1", input: "....\n.###\n")
      == out_of_budget()
  })
}

test "fill --scores follows the grid with its entries" with scenarios {
  with_rated(() => {
    entries = "1 across cat;60\n4 across ore;55\n5 across wed;80\n"
      + "1 down cow;70\n2 down are;50\n3 down ted;45\n"
    expect run_command("fill rated.xwd - --min-score 50 --scores", input: "..t\n..e\nw.d\n")
      == printed("cat\nore\nwed\n\n{entries}")

    expect run_command("fill rated.xwd - --best --min-score 1 --scores", input: "....\n.###").stdout
      == "oboe\nx###\n\n1 across oboe;48\n1 down ox;47\n"

    expect run_command("fill words.xwd - --scores", input: "c..").stdout
      == "cat\n\n1 across cat;50\n"
    expect run_command("fill words.xwd - --scores", input: "a#").stdout == "a#\n\n"
  })
}
