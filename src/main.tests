// These tests run the real main on a simulated machine.
import server/scenarios { CommandResult, read_file, run_command, start_command, write_file }

fn with_tool(scene: fn()) {
  scenarios.run(main, autostart: false, files: [("taken", "")], scene)
}

test "writes the sheet and the answer for a case" with scenarios {
  with_tool(() => {
    expect run_command("--grade easy --case 7 --out sheets")
      == CommandResult { stdout: "sheets/sofa-easy-7.svg\nsheets/sofa-easy-7-answer.svg\n" }
    sheet = read_file("sheets/sofa-easy-7.svg") else panic("it was written")
    expect sheet.starts_with("<svg ") and sheet.contains("Case 7")
    answer = read_file("sheets/sofa-easy-7-answer.svg") else panic("it was written")
    expect answer.starts_with("<svg ") and answer.contains("Case 7")
    expect answer.contains("Melon stall.") and not sheet.contains("Melon stall.")
  })
}

test "a bad option exits with 2" with scenarios {
  options = each(
    "--grade impossible",
    "--case -1",
    "--case 1000000000000",
    "extra",
    "--hint nudge",
    "--case 7 --hint everything",
    "--case 7 --hint nudge --out sheets",
    "--case 7 --hint nudge --hint-page",
    "--grade easy --case 16 --start C9",
    "--grade easy --case 16 --end G7",
  )

  with_tool(() => {
    result = run_command(options)
    expect result.exit_code == 2 and result.stdout == ""
  })
}

test "a folder that can't be made exits with 1" with scenarios {
  with_tool(() => {
    result = run_command("--grade easy --out taken")
    expect result.exit_code == 1 and result.stdout == "" and result.stderr.starts_with("sofa: ")
  })
}

test "a folder that ends in slashes is printed with one" with scenarios {
  (options, name) = each(
    ("--grade easy --case 16 --out sheets/", "sheets/sofa-easy-16"),
    ("--grade easy --case 16 --out ./", "./sofa-easy-16"),
    ("--grade fiendish --case 64 --out club/june//", "club/june/sofa-fiendish-64"),
  )

  with_tool(() => {
    expect run_command(options) == CommandResult { stdout: "{name}.svg\n{name}-answer.svg\n" }
  })
}

test "each name is the folder as I typed it, one slash and the page, and opens that page"
    with scenarios {
  set_time_limit(120s)
  folder =
    each("", ".", "club", "/club", "//club", "././club", "club/.", "club/./june", "club//june")
  slashes = each("", "/", "///")
  if folder == "" and slashes == "" { return }
  with_tool(() => {
    result =
      run_command("--grade easy --case 16 --head-start 3 --hint-page --out {folder}{slashes}")
    names = ["head-start", "answer", "hints"].map(ending => "{folder}/sofa-easy-16-{ending}.svg")
    expect result == CommandResult { stdout: "{names.join("\n")}\n" }
    for name in names { expect read_file(name) is not none }
  })
}

test "a page that can't be saved is named with one slash too" with scenarios {
  with_tool(() => {
    expect run_command("--grade easy --case 16 --out club/sofa-easy-16.svg").exit_code == 0
    expect run_command("--grade easy --case 16 --out club//")
      == CommandResult { exit_code: 1, stderr: "sofa: \"club/sofa-easy-16.svg\": it's a folder\n" }
  })
}

test "a file isn't taken for a folder because of a slash" with scenarios {
  with_tool(() => {
    result = run_command("--grade easy --case 16 --out taken/")
    expect result.exit_code == 1 and result.stdout == "" and result.stderr.contains("taken")
    expect read_file("taken") == ""
  })
}

test "both pages are saved even if nobody reads their names" with scenarios {
  with_tool(() => {
    tool = start_command("--grade easy --case 7")
    tool.close_output()
    expect tool.wait_for_exit(10s) == 141
    expect read_file("sofa-easy-7.svg") is not none
    expect read_file("sofa-easy-7-answer.svg") is not none
  })
}

test "whatever stops a run, a sheet has its other pages, and nothing is named until all are saved"
    with scenarios {
  set_time_limit(120s)
  (options, endings_with_sheet_first) = each(
    ("", ".svg -answer.svg"),
    ("--hint-page", ".svg -answer.svg -hints.svg"),
    ("--head-start 3 --hint-page", "-head-start.svg -answer.svg -hints.svg"),
  )

  with_tool(() => {
    _ = run_command("--grade easy --case 7 --out whole {options}")
    result = simulate(() => run_command("--grade easy --case 7 {options}"))
    are_saved = endings_with_sheet_first.words().map(ending => {
      saved = read_file("sofa-easy-7{ending}")
      expect saved is none or saved == read_file("whole/sofa-easy-7{ending}")
      saved is not none
    })

    has_every_page = not are_saved.has(false)
    if are_saved[0] { expect has_every_page }
    if result.exit_code == 0 or result.stdout != "" { expect has_every_page }
  })
}

test "--hint-page adds a third page, and changes neither of the others" with scenarios {
  with_tool(() => {
    expect run_command("--grade fiendish --case 373 --hint-page --out sheets") == CommandResult {
      stdout: "sheets/sofa-fiendish-373.svg\nsheets/sofa-fiendish-373-answer.svg\n"
        + "sheets/sofa-fiendish-373-hints.svg\n",
    }

    hints = read_file("sheets/sofa-fiendish-373-hints.svg") else panic("it was written")
    expect hints.starts_with("<svg ")
      and hints.contains("Case 373")
      and hints.contains("look 8 ahead.")

    expect run_command("--grade fiendish --case 373").exit_code == 0
    expect read_file("sofa-fiendish-373-hints.svg") is none
    for name in ["sofa-fiendish-373.svg", "sofa-fiendish-373-answer.svg"] {
      expect read_file(name) == read_file("sheets/{name}")
    }
  })
}

fn short_by(drawn: Int, asked: Int) -> Text {
  "sofa: drew {drawn} of {asked} swings, since more would make the puzzle easier than its grade\n"
}

test "--head-start saves its own sheet in place of the plain one, names it first, and warns if it's short"
    with scenarios {
  (options, name, drawn, warning) = each(
    ("--grade easy --case 16 --head-start 3", "./sofa-easy-16", "3 swings are", ""),
    ("--case 7 --head-start 6 --out sheets", "sheets/sofa-medium-7", "6 swings are", ""),
    (
      "--grade hard --case 5 --head-start 1 --hint-page --out club",
      "club/sofa-hard-5",
      "swing is",
      "",
    ),
    ("--case 2 --head-start 6", "./sofa-medium-2", "3 swings are", short_by(3, 6)),
    ("--case 9 --head-start 6", "./sofa-medium-9", "swing is", short_by(1, 6)),
    ("--case 508 --head-start 6", "./sofa-medium-508", "3 swings are", short_by(3, 6)),
    (
      "--grade hard --case 2 --head-start 5 --hint-page --out club/",
      "club/sofa-hard-2",
      "3 swings are",
      short_by(3, 5),
    ),
  )

  var names = "{name}-head-start.svg\n{name}-answer.svg\n"
  if options.contains("--hint-page") { names.add("{name}-hints.svg\n") }
  with_tool(() => {
    expect run_command(options) == CommandResult { stdout: names, stderr: warning }
    sheet = read_file("{name}-head-start.svg") else panic("it was written")
    expect sheet.contains(">The first {drawn} drawn for you.<")
    expect read_file("{name}.svg") is none
  })
}

test "I'm warned just when the sheet has fewer swings than I asked for" with scenarios {
  set_time_limit(120s)
  (grade, number, asked) = (each("easy", "medium"), each(1, 2, 9), each(1..=6))
  with_tool(() => {
    result = run_command("--grade {grade} --case {number} --head-start {asked}")
    sheet = read_file("sofa-{grade}-{number}-head-start.svg") else panic("it was written")
    drawn =
      [2, 3, 4, 5, 6].first_where(count => sheet.contains(">The first {count} swings are")) else 1
    expect result.exit_code == 0 and result.stdout.lines().size == 2
    expect result.stderr == if drawn < asked { short_by(drawn, asked) } else { "" }
  })
}

test "whatever stops a run, a warning comes only once the pages are saved" with scenarios {
  set_time_limit(120s)
  with_tool(() => {
    result = simulate(() => run_command("--case 9 --head-start 6"))
    is_warned = result.stderr.contains(short_by(1, 6))
    for ending in ["head-start", "answer"] {
      if is_warned { expect read_file("sofa-medium-9-{ending}.svg") is not none }
    }
  })
}

test "I'm warned even if nobody reads the names" with scenarios {
  with_tool(() => {
    tool = start_command("--case 9 --head-start 6")
    tool.close_output()
    expect tool.wait_for_exit(10s) == 141 and tool.stderr() == short_by(1, 6)
  })
}

test "--head-start leaves a plain sheet alone, and changes neither of the other pages"
    with scenarios {
  with_tool(() => {
    expect run_command("--grade easy --case 16 --hint-page --out plain").exit_code == 0
    write_file("sofa-easy-16.svg", "mine")
    expect run_command("--grade easy --case 16 --hint-page --head-start 6").exit_code == 0
    expect read_file("sofa-easy-16.svg") == "mine"
    for name in ["sofa-easy-16-answer.svg", "sofa-easy-16-hints.svg"] {
      expect read_file(name) is not none and read_file(name) == read_file("plain/{name}")
    }
  })
}

test "a head start that's out of range, or with --hint, is refused by name" with scenarios {
  options = each(
    "--grade easy --case 16 --head-start 0",
    "--grade easy --case 16 --head-start 7",
    "--grade easy --case 16 --head-start -1",
    "--grade easy --case 16 --head-start 2.5",
    "--grade easy --case 16 --head-start",
    "--grade easy --case 16 --head-start 3 --hint nudge",
    "--grade easy --case 16 --head-start 3 --hint nudge --hint-page --out .",
    "--head-start 3 --hint nudge",
  )

  with_tool(() => {
    result = run_command(options)
    expect result.exit_code == 2 and result.stdout == "" and result.stderr.contains("--head-start")
    for ending in ["", "-head-start", "-answer"] {
      expect read_file("sofa-easy-16{ending}.svg") is none
    }
  })
}

// Expects a run to print just these lines, and to succeed.
fn expect_help(options: Str, lines: Str) {
  with_tool(() => {
    expect run_command(options) == CommandResult { stdout: "{lines}\n" }
  })
}

test "from a blank sheet, a nudge and a swing are the start of all the hints" with scenarios {
  nudge = "Easy case 16\nFrom START, swing 1 (Pinkerton): look 1 ahead."
  (amount, lines) = each(
    ("nudge", nudge),
    ("swing", "{nudge}\n  The other way leaves the map.\n  So Pinkerton goes to C9."),
  )

  expect_help("--grade easy --case 16 --hint {amount}", lines)
}

test "all the hints solve a case" with scenarios {
  expect_help(
    "--grade easy --case 16 --hint all",
    """
        Easy case 16
        From START, swing 1 (Pinkerton): look 1 ahead.
          The other way leaves the map.
          So Pinkerton goes to C9.
        From START, swing 2 (Bluett): look 1 ahead.
          The other way leaves the map.
          So Bluett goes to C7.
        From END, swing 1 (Bluett): look 1 ahead.
          The other way leaves the map.
          So Bluett came from G7.
        From END, swing 2 (Pinkerton): look 1 ahead. Watch G9.
          G9: hits the wedding cake at G9.
          So Pinkerton came from G5.
        From START, swing 3 (Pinkerton): look 2 ahead. Watch A6.
          A7, A5: hits the giant ice cream at A6.
          A7, A9: repeats a position.
          So Pinkerton goes to E7.
        From START, swing 4 (Bluett): look 1 ahead. Watch E9.
          E9: hits the mime at E9.
          So Bluett goes to E5.
        From START, swing 5 (Pinkerton): look 2 ahead. Watch A1, G3.
          G5, G3: hits the bust of the founder at G3.
          G5, G7: joins the ends, but misses the garden gnome at A1.
          So Pinkerton goes to C5.
        From START, swing 6 (Bluett): look 2 ahead. Watch A6.
          C7, A7: hits the giant ice cream at A6.
          C7, E7: repeats a position.
          So Bluett goes to C3.
        From START, swing 7 (Pinkerton): look 2 ahead. Watch E2.
          E3: cuts off the no-sofas sign at E2.
          So Pinkerton goes to A3.
        From END, swing 3 (Bluett): look 2 ahead. Watch F7.
          I5: cuts off the policeman at F7.
          So Bluett came from E5.
        From END, swing 4 (Pinkerton): look 1 ahead.
          E7: repeats a position.
          So Pinkerton came from E3.
        From END, swing 5 (Bluett): look 1 ahead. Watch G3.
          G3: hits the bust of the founder at G3.
          So Bluett came from C3.
        From END, swing 6 (Pinkerton): look 1 ahead.
          C5: repeats a position.
          So Pinkerton came from C1.
        From END, swing 7 (Bluett): look 1 ahead. Watch E1.
          E1: hits the traffic cone and pigeon at E1.
          So Bluett came from A1.
        From END, swing 8 (Pinkerton): look 1 ahead.
          The other way leaves the map.
          So Pinkerton came from A3.
        From END, swing 9 (Bluett): look 1 ahead.
          The other way leaves the map.
          So Bluett came from C3.
        Solved.
        """,
  )
}

test "a hint saves nothing" with scenarios {
  amount = each("nudge", "swing", "all")
  with_tool(() => {
    expect run_command("--grade easy --case 16 --hint {amount}").exit_code == 0
    for ending in ["", "-answer", "-hints"] { expect read_file("sofa-easy-16{ending}.svg") is none }
  })
}

test "a nudge starts from my swings" with scenarios {
  options = "--grade easy --case 16 --hint nudge --start C9,C7,E7,E5 --end G7,G5"
  expect_help(options, """
    Easy case 16
    From START, swing 5 (Pinkerton): look 2 ahead. Watch A1, G3.
    """)
}

test "a head start's swings are listed like my own" with scenarios {
  expect_help(
    "--grade easy --case 16 --hint nudge --start C9,C7,E7",
    """
      Easy case 16
      From START, swing 4 (Bluett): look 1 ahead. Watch E9.
      """,
  )
}

test "a swing's reasons follow each line, and my crossings may be in lowercase" with scenarios {
  options = "--grade medium --case 7 --hint swing --start c1,c3,e3 --end g9,e9"
  expect_help(options, """
    Medium case 7
    From END, swing 3 (Pinkerton): look 4 ahead. Watch G5, D8, H8.
      E7, C7: hits the barber's pole at D8.
      E7, G7, G5: hits the wedding cake at G5.
      E7, G7, G9, E9: repeats a position.
      E7, G7, G9, I9: hits the painter's ladder at H8.
      So Pinkerton came from E11.
    """)
}

test "each line is ruled out by the first reason that applies" with scenarios {
  options = "--grade fiendish --case 38 --hint swing --start K3,K5,I5,I7,G7 --end K9,K11,I11,I9,G9"
  expect_help(options, """
    Fiendish case 38
    From END, swing 6 (Pinkerton): look 8 ahead. Watch D5, E5, A9.
      G7, E7, E5, C5: hits the tuba at D5.
      G7, E7, E5, G5, G3: leaves the other end stuck.
      G7, E7, E5, G5, G7, E7: repeats a position.
      G7, E7, E5, G5, G7, I7: joins the ends, but misses the shop mirror at A9.
      G7, E7, E9: cuts off the traffic cone and pigeon at E5.
      G7, I7: joins the ends, but misses the traffic cone and pigeon at E5.
      So Pinkerton came from G11.
    """)
}

test "the first wrong swing from each end is named, with no hint" with scenarios {
  options = "--grade easy --case 16 --hint swing --start C9,C7,A7,A5 --end G7,G9"
  expect_help(options, """
    Easy case 16
    From START, swing 3 (A7) is wrong.
    From END, swing 2 (G9) is wrong.
    """)
}

// The route in easy case 16, from each end.
const whole_start = "C9,C7,E7,E5,C5,C3,A3,A1,C1,C3,E3,E5,G5,G7,I7,I9"
const whole_end = "G7,G5,E5,E3,C3,C1,A1,A3,C3,C5,E5,E7,C7,C9,A9,A7"

test "right lists that meet or overlap have solved the case" with scenarios {
  lists = each(
    "--start C9,C7,E7,E5,C5,C3,A3,A1,C1 --end G7,G5,E5,E3,C3,C1,A1,A3,C3",
    "--start C9,C7,E7,E5,C5,C3,A3 --end G7,G5,E5,E3,C3,C1,A1,A3,C3",
    "--start {whole_start}",
    "--end {whole_end}",
  )

  amount = each("nudge", "swing", "all")
  expect_help("--grade easy --case 16 --hint {amount} {lists}", "Easy case 16\nSolved.")
}

test "a list that runs past the route's end is wrong, even beside a whole one" with scenarios {
  (lists, line) = each(
    ("--start {whole_start},G9 --end {whole_end}", "From START, swing 17 (G9) is wrong."),
    ("--start {whole_start} --end {whole_end},C7", "From END, swing 17 (C7) is wrong."),
  )

  amount = each("nudge", "swing", "all")
  expect_help("--grade easy --case 16 --hint {amount} {lists}", "Easy case 16\n{line}")
}

test "an entry that isn't a swing is refused and named, even after a wrong one" with scenarios {
  (lists, named) = each(
    ("--start C9,E9", "entry 2 of --start, E9,"),
    ("--start c9,e9", "entry 2 of --start, e9,"),
    ("--start C9,C7,A7,M13", "entry 4 of --start, M13,"),
    ("--start C9,C7,A7 --end G7,sofa", "entry 2 of --end, sofa,"),
    ("--start B2 --end sofa", "entry 1 of --start, B2,"),
  )

  with_tool(() => {
    result = run_command("--grade easy --case 16 --hint all {lists}")
    expect result.exit_code == 2 and result.stdout == "" and result.stderr.contains(named)
  })
}
