// These tests run the real main on a simulated machine.
import server/scenarios { CommandResult, read_file, run_command, start_command }

fn with_tool(scene: fn()) {
  scenarios.run(main, autostart: false, files: [("taken", "")], scene)
}

test "writes the sheet and the answer for a case" with scenarios {
  with_tool(() => {
    expect run_command("--grade easy --case 7 --out sheets")
      == CommandResult { stdout: "sheets/sofa-easy-7.svg\nsheets/sofa-easy-7-answer.svg\n" }
    sheet = read_file("sheets/sofa-easy-7.svg") else panic("it was written")
    expect sheet.starts_with("<svg ") and sheet.contains("Case 7")
    answer = read_file("sheets/sofa-easy-7-answer.svg") else panic("it was written")
    expect answer.starts_with("<svg ") and answer.contains("Case 7")
    expect answer.contains("Melon stall.") and not sheet.contains("Melon stall.")
  })
}

test "a bad option exits with 2" with scenarios {
  options = each(
    "--grade impossible",
    "--case -1",
    "--case 1000000000000",
    "extra",
    "--hint nudge",
    "--case 7 --hint everything",
    "--case 7 --hint nudge --out sheets",
  )

  with_tool(() => {
    result = run_command(options)
    expect result.exit_code == 2 and result.stdout == ""
  })
}

test "a folder that can't be made exits with 1" with scenarios {
  with_tool(() => {
    result = run_command("--grade easy --out taken")
    expect result.exit_code == 1 and result.stdout == "" and result.stderr.starts_with("sofa: ")
  })
}

test "both pages are saved even if nobody reads their names" with scenarios {
  with_tool(() => {
    tool = start_command("--grade easy --case 7")
    tool.close_output()
    expect tool.wait_for_exit(10s) == 141
    expect read_file("sofa-easy-7.svg") is not none
    expect read_file("sofa-easy-7-answer.svg") is not none
  })
}

test "whatever stops a run, a sheet has its answer, and nothing is named until both are saved"
    with scenarios {
  set_time_limit(120s)
  with_tool(() => {
    _ = run_command("--grade easy --case 7 --out whole")
    result = simulate(() => run_command("--grade easy --case 7"))
    [sheet, answer] = ["sofa-easy-7.svg", "sofa-easy-7-answer.svg"].map(name => {
      saved = read_file(name)
      expect saved is none or saved == read_file("whole/{name}")
      saved is not none
    }) else panic("there are two pages")

    if sheet { expect answer }
    if result.exit_code == 0 or result.stdout != "" { expect sheet and answer }
  })
}

// Expects a run to print just these lines, and to succeed.
fn expect_help(options: Str, lines: Str) {
  with_tool(() => {
    expect run_command(options) == CommandResult { stdout: "{lines}\n" }
  })
}

test "from a blank sheet, a nudge and a swing are the start of all the hints" with scenarios {
  nudge = "Easy case 16\nFrom START, swing 1 (Pinkerton): look 1 ahead."
  (amount, lines) = each(
    ("nudge", nudge),
    ("swing", "{nudge}\n  The other way leaves the map.\n  So Pinkerton goes to C9."),
  )

  expect_help("--grade easy --case 16 --hint {amount}", lines)
}

test "all the hints solve a case" with scenarios {
  expect_help(
    "--grade easy --case 16 --hint all",
    """
        Easy case 16
        From START, swing 1 (Pinkerton): look 1 ahead.
          The other way leaves the map.
          So Pinkerton goes to C9.
        From START, swing 2 (Bluett): look 1 ahead.
          The other way leaves the map.
          So Bluett goes to C7.
        From END, swing 1 (Bluett): look 1 ahead.
          The other way leaves the map.
          So Bluett came from G7.
        From END, swing 2 (Pinkerton): look 1 ahead. Watch G9.
          G9: hits the wedding cake at G9.
          So Pinkerton came from G5.
        From START, swing 3 (Pinkerton): look 2 ahead. Watch A6.
          A7, A5: hits the giant ice cream at A6.
          A7, A9: repeats a position.
          So Pinkerton goes to E7.
        From START, swing 4 (Bluett): look 1 ahead. Watch E9.
          E9: hits the mime at E9.
          So Bluett goes to E5.
        From START, swing 5 (Pinkerton): look 2 ahead. Watch A1, G3.
          G5, G3: hits the bust of the founder at G3.
          G5, G7: joins the ends, but misses the garden gnome at A1.
          So Pinkerton goes to C5.
        From START, swing 6 (Bluett): look 2 ahead. Watch A6.
          C7, A7: hits the giant ice cream at A6.
          C7, E7: repeats a position.
          So Bluett goes to C3.
        From START, swing 7 (Pinkerton): look 2 ahead. Watch E2.
          E3: cuts off the no-sofas sign at E2.
          So Pinkerton goes to A3.
        From END, swing 3 (Bluett): look 2 ahead. Watch F7.
          I5: cuts off the policeman at F7.
          So Bluett came from E5.
        From END, swing 4 (Pinkerton): look 1 ahead.
          E7: repeats a position.
          So Pinkerton came from E3.
        From END, swing 5 (Bluett): look 1 ahead. Watch G3.
          G3: hits the bust of the founder at G3.
          So Bluett came from C3.
        From END, swing 6 (Pinkerton): look 1 ahead.
          C5: repeats a position.
          So Pinkerton came from C1.
        From END, swing 7 (Bluett): look 1 ahead. Watch E1.
          E1: hits the traffic cone and pigeon at E1.
          So Bluett came from A1.
        From END, swing 8 (Pinkerton): look 1 ahead.
          The other way leaves the map.
          So Pinkerton came from A3.
        From END, swing 9 (Bluett): look 1 ahead.
          The other way leaves the map.
          So Bluett came from C3.
        Solved.
        """,
  )
}

test "a hint saves nothing" with scenarios {
  amount = each("nudge", "swing", "all")
  with_tool(() => {
    expect run_command("--grade easy --case 16 --hint {amount}").exit_code == 0
    for ending in ["", "-answer", "-hints"] { expect read_file("sofa-easy-16{ending}.svg") is none }
  })
}
