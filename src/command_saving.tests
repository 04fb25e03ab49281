// Which pages the command saves, and what a run that's cut short leaves.
import server/scenarios { CommandResult, read_file, run_command, start_command }
import ./main { with_tool }

test "writes the sheet and the answer for a case" with scenarios {
  with_tool(() => {
    expect run_command("--grade easy --case 7 --out sheets")
      == CommandResult { stdout: "sheets/sofa-easy-7.svg\nsheets/sofa-easy-7-answer.svg\n" }
    sheet = read_file("sheets/sofa-easy-7.svg") else panic("it was written")
    expect sheet.starts_with("<svg ") and sheet.contains("Case 7")
    answer = read_file("sheets/sofa-easy-7-answer.svg") else panic("it was written")
    expect answer.starts_with("<svg ") and answer.contains("Case 7")
    expect answer.contains("Melon stall.") and not sheet.contains("Melon stall.")
  })
}

test "both pages are saved even if nobody reads their names" with scenarios {
  with_tool(() => {
    tool = start_command("--grade easy --case 7")
    tool.close_output()
    expect tool.wait_for_exit(10s) == 141
    expect read_file("sofa-easy-7.svg") is not none
    expect read_file("sofa-easy-7-answer.svg") is not none
  })
}

test "whatever stops a run, a sheet has its other pages, and nothing is named until all are saved"
    with scenarios {
  set_time_limit(120s)
  (options, endings_with_sheet_first) = each(
    ("", ".svg -answer.svg"),
    ("--hint-page", ".svg -answer.svg -hints.svg"),
    ("--head-start 3 --hint-page", "-head-start.svg -answer.svg -hints.svg"),
  )

  with_tool(() => {
    _ = run_command("--grade easy --case 7 --out whole {options}")
    result = simulate(() => run_command("--grade easy --case 7 {options}"))
    are_saved = endings_with_sheet_first.words().map(ending => {
      saved = read_file("sofa-easy-7{ending}")
      expect saved is none or saved == read_file("whole/sofa-easy-7{ending}")
      saved is not none
    })

    has_every_page = not are_saved.has(false)
    if are_saved[0] { expect has_every_page }
    if result.exit_code == 0 or result.stdout != "" { expect has_every_page }
  })
}

test "--hint-page adds a third page, and changes neither of the others" with scenarios {
  with_tool(() => {
    expect run_command("--grade fiendish --case 373 --hint-page --out sheets") == CommandResult {
      stdout: "sheets/sofa-fiendish-373.svg\nsheets/sofa-fiendish-373-answer.svg\n"
        + "sheets/sofa-fiendish-373-hints.svg\n",
    }

    hints = read_file("sheets/sofa-fiendish-373-hints.svg") else panic("it was written")
    expect hints.starts_with("<svg ")
      and hints.contains("Case 373")
      and hints.contains("look 8 ahead.")

    expect run_command("--grade fiendish --case 373").exit_code == 0
    expect read_file("sofa-fiendish-373-hints.svg") is none
    for name in ["sofa-fiendish-373.svg", "sofa-fiendish-373-answer.svg"] {
      expect read_file(name) == read_file("sheets/{name}")
    }
  })
}
