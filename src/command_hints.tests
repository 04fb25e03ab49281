// The command with --hint.
import server/scenarios { CommandResult, read_file, run_command }
import ./main { with_tool }

// Expects a run to print just these lines, and to succeed.
fn expect_help(options: Str, lines: Str) {
  with_tool(() => {
    expect run_command(options) == CommandResult { stdout: "{lines}\n" }
  })
}

test "from a blank sheet, a nudge and a swing are the start of all the hints" with scenarios {
  nudge = "Easy case 16\nFrom START, swing 1 (Pinkerton): look 1 ahead."
  (amount, lines) = each(
    ("nudge", nudge),
    ("swing", "{nudge}\n  The other way leaves the map.\n  So Pinkerton goes to C9."),
  )

  expect_help("--grade easy --case 16 --hint {amount}", lines)
}

test "all the hints solve a case" with scenarios {
  expect_help(
    "--grade easy --case 16 --hint all",
    """
        Easy case 16
        From START, swing 1 (Pinkerton): look 1 ahead.
          The other way leaves the map.
          So Pinkerton goes to C9.
        From START, swing 2 (Bluett): look 1 ahead.
          The other way leaves the map.
          So Bluett goes to C7.
        From END, swing 1 (Bluett): look 1 ahead.
          The other way leaves the map.
          So Bluett came from G7.
        From END, swing 2 (Pinkerton): look 1 ahead. Watch G9.
          G9: hits the wedding cake at G9.
          So Pinkerton came from G5.
        From START, swing 3 (Pinkerton): look 2 ahead. Watch A6.
          A7, A5: hits the giant ice cream at A6.
          A7, A9: repeats a position.
          So Pinkerton goes to E7.
        From START, swing 4 (Bluett): look 1 ahead. Watch E9.
          E9: hits the mime at E9.
          So Bluett goes to E5.
        From START, swing 5 (Pinkerton): look 2 ahead. Watch A1, G3.
          G5, G3: hits the bust of the founder at G3.
          G5, G7: joins the ends, but misses the garden gnome at A1.
          So Pinkerton goes to C5.
        From START, swing 6 (Bluett): look 2 ahead. Watch A6.
          C7, A7: hits the giant ice cream at A6.
          C7, E7: repeats a position.
          So Bluett goes to C3.
        From START, swing 7 (Pinkerton): look 2 ahead. Watch E2.
          E3: cuts off the no-sofas sign at E2.
          So Pinkerton goes to A3.
        From END, swing 3 (Bluett): look 2 ahead. Watch F7.
          I5: cuts off the policeman at F7.
          So Bluett came from E5.
        From END, swing 4 (Pinkerton): look 1 ahead.
          E7: repeats a position.
          So Pinkerton came from E3.
        From END, swing 5 (Bluett): look 1 ahead. Watch G3.
          G3: hits the bust of the founder at G3.
          So Bluett came from C3.
        From END, swing 6 (Pinkerton): look 1 ahead.
          C5: repeats a position.
          So Pinkerton came from C1.
        From END, swing 7 (Bluett): look 1 ahead. Watch E1.
          E1: hits the traffic cone and pigeon at E1.
          So Bluett came from A1.
        From END, swing 8 (Pinkerton): look 1 ahead.
          The other way leaves the map.
          So Pinkerton came from A3.
        From END, swing 9 (Bluett): look 1 ahead.
          The other way leaves the map.
          So Bluett came from C3.
        Solved.
        """,
  )
}

test "a hint saves nothing" with scenarios {
  amount = each("nudge", "swing", "all")
  with_tool(() => {
    expect run_command("--grade easy --case 16 --hint {amount}").exit_code == 0
    for ending in ["", "-answer", "-hints"] { expect read_file("sofa-easy-16{ending}.svg") is none }
  })
}

test "a nudge starts from my swings" with scenarios {
  options = "--grade easy --case 16 --hint nudge --start C9,C7,E7,E5 --end G7,G5"
  expect_help(options, """
    Easy case 16
    From START, swing 5 (Pinkerton): look 2 ahead. Watch A1, G3.
    """)
}

test "my entries may have spaces around them, and a list may be empty" with scenarios {
  options = `--grade easy --case 16 --hint swing --start " c9 , C7 " --end ""`
  expect_help(options, """
    Easy case 16
    From END, swing 1 (Bluett): look 1 ahead.
      The other way leaves the map.
      So Bluett came from G7.
    """)
}

test "a head start's swings are listed like my own" with scenarios {
  expect_help(
    "--grade easy --case 16 --hint nudge --start C9,C7,E7",
    """
      Easy case 16
      From START, swing 4 (Bluett): look 1 ahead. Watch E9.
      """,
  )
}

test "a swing's reasons follow each line, and my crossings may be in lowercase" with scenarios {
  options = "--grade medium --case 7 --hint swing --start c1,c3,e3 --end g9,e9"
  expect_help(options, """
    Medium case 7
    From END, swing 3 (Pinkerton): look 4 ahead. Watch G5, D8, H8.
      E7, C7: hits the barber's pole at D8.
      E7, G7, G5: hits the wedding cake at G5.
      E7, G7, G9, E9: repeats a position.
      E7, G7, G9, I9: hits the painter's ladder at H8.
      So Pinkerton came from E11.
    """)
}

test "each line is ruled out by the first reason that applies" with scenarios {
  options = "--grade fiendish --case 38 --hint swing --start K3,K5,I5,I7,G7 --end K9,K11,I11,I9,G9"
  expect_help(options, """
    Fiendish case 38
    From END, swing 6 (Pinkerton): look 8 ahead. Watch D5, E5, A9.
      G7, E7, E5, C5: hits the tuba at D5.
      G7, E7, E5, G5, G3: leaves the other end stuck.
      G7, E7, E5, G5, G7, E7: repeats a position.
      G7, E7, E5, G5, G7, I7: joins the ends, but misses the shop mirror at A9.
      G7, E7, E9: cuts off the traffic cone and pigeon at E5.
      G7, I7: joins the ends, but misses the traffic cone and pigeon at E5.
      So Pinkerton came from G11.
    """)
}

test "the first wrong swing from each end is named, with no hint" with scenarios {
  options = "--grade easy --case 16 --hint swing --start C9,C7,A7,A5 --end G7,G9"
  expect_help(options, """
    Easy case 16
    From START, swing 3 (A7) is wrong.
    From END, swing 2 (G9) is wrong.
    """)
}

// The route in easy case 16, from each end.
const whole_start = "C9,C7,E7,E5,C5,C3,A3,A1,C1,C3,E3,E5,G5,G7,I7,I9"
const whole_end = "G7,G5,E5,E3,C3,C1,A1,A3,C3,C5,E5,E7,C7,C9,A9,A7"

test "right lists that meet or overlap have solved the case" with scenarios {
  lists = each(
    "--start C9,C7,E7,E5,C5,C3,A3,A1,C1 --end G7,G5,E5,E3,C3,C1,A1,A3,C3",
    "--start C9,C7,E7,E5,C5,C3,A3 --end G7,G5,E5,E3,C3,C1,A1,A3,C3",
    "--start {whole_start}",
    "--end {whole_end}",
  )

  amount = each("nudge", "swing", "all")
  expect_help("--grade easy --case 16 --hint {amount} {lists}", "Easy case 16\nSolved.")
}

test "a list that runs past the route's end is wrong, even beside a whole one" with scenarios {
  (lists, line) = each(
    ("--start {whole_start},G9", "From START, swing 17 (G9) is wrong."),
    ("--start {whole_start},G9 --end {whole_end}", "From START, swing 17 (G9) is wrong."),
    ("--start {whole_start} --end {whole_end},C7", "From END, swing 17 (C7) is wrong."),
  )

  amount = each("nudge", "swing", "all")
  expect_help("--grade easy --case 16 --hint {amount} {lists}", "Easy case 16\n{line}")
}

test "an entry that isn't a swing is refused and named, even after a wrong one" with scenarios {
  (lists, named) = each(
    ("--start C9,E9", "entry 2 of --start, E9,"),
    ("--start c9,e9", "entry 2 of --start, e9,"),
    ("--start C9,C7,A7,M13", "entry 4 of --start, M13,"),
    ("--start C9,C7,A7 --end G7,sofa", "entry 2 of --end, sofa,"),
    ("--start C9,C7,A7 --end G7,,G5", "entry 2 of --end,"),
    ("--start B2 --end sofa", "entry 1 of --start, B2,"),
  )

  with_tool(() => {
    result = run_command("--grade easy --case 16 --hint all {lists}")
    expect result.exit_code == 2 and result.stdout == "" and result.stderr.contains(named)
  })
}
