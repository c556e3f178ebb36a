import server/scenarios { run_command }
import ../main { printed, refusal, with_rated, with_small, with_tool }

test "match answers each pattern on a line, from the arguments or standard input" with scenarios {
  with_tool(() => {
    expect run_command("match words.xwd c?t .RE x?? ??")
      == printed("c?t: cat cot\n.RE: are ore\nx??:\n??:\n")

    expect run_command("match words.xwd --count", input: "???\r\n\nx??\n".repeat(300))
      == printed("???: 7\nx??: 0\n".repeat(300))

    expect run_command("match words.xwd", input: "C?T\n") == printed("C?T: cat cot\n")
  })
}

test "any space separates patterns, and one that's invalid leaves all unanswered" with scenarios {
  with_small(() => {
    expect run_command("match small.xwd --count --min-score 60", input: "C.T ??\n\n????\n")
      == printed("C.T: 1\n??: 3\n????: 0\n")

    expect run_command("match small.xwd c?t c*t")
      == refusal(2, "\"c*t\" isn't a pattern of letters and ? or . for blanks")
  })
}

test "it makes no difference which way the patterns are given" (picks: [[u8; 3]; 2])
    with scenarios {
  symbols = "????..cCoOtT3"
  texts = picks.map(own => own.map(pick => symbols[Int(pick) % symbols.size]).utf8_lossy())
  command = each("match words.xwd", "match words.xwd --count")
  with_tool(() => {
    expect run_command(command, input: texts.join("\n"))
      == run_command("{command} {texts.join(" ")}")
  })
}

test "match leaves out the words under a floor, from counts too" with scenarios {
  with_rated(() => {
    expect run_command("match rated.xwd c??") == printed("c??: cat cot cow\n")
    expect run_command("match rated.xwd --min-score 61 c??") == printed("c??: cow\n")
    expect run_command("match rated.xwd --count --min-score 60 c?? ??")
      == printed("c??: 2\n??: 0\n")
  })
}

test "match prints the scores, unless it's only counting" with scenarios {
  with_rated(() => {
    expect run_command("match rated.xwd --scores --min-score 60 c?? ?ed ??")
      == printed("c??: cat;60 cow;70\n?ed: wed;80\n??:\n")

    expect run_command("match rated.xwd --scores co? ????")
      == printed("co?: cot;0 cow;70\n????: oboe;48 zinc;100\n")

    expect run_command("match rated.xwd --scores --count c??") == printed("c??: 3\n")
  })
}
