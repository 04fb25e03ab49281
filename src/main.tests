// These tests run the real main on a simulated machine.
import server/scenarios { CommandResult, read_file, run_command, start_command }

fn with_tool(scene: fn()) {
  scenarios.run(main, autostart: false, files: [("taken", "")], scene)
}

test "writes the sheet and the answer for a case" with scenarios {
  with_tool(() => {
    expect run_command("--grade easy --case 7 --out sheets")
      == CommandResult { stdout: "sheets/sofa-easy-7.svg\nsheets/sofa-easy-7-answer.svg\n" }
    sheet = read_file("sheets/sofa-easy-7.svg") else panic("it was written")
    expect sheet.starts_with("<svg ") and sheet.contains("Case 7")
    answer = read_file("sheets/sofa-easy-7-answer.svg") else panic("it was written")
    expect answer.starts_with("<svg ") and answer.contains("Case 7")
    expect answer.contains("Melon stall.") and not sheet.contains("Melon stall.")
  })
}

test "a bad option exits with 2" with scenarios {
  options = each("--grade impossible", "--case -1", "--case 1000000000000", "extra")
  with_tool(() => {
    result = run_command(options)
    expect result.exit_code == 2 and result.stdout == ""
  })
}

test "a folder that can't be made exits with 1" with scenarios {
  with_tool(() => {
    result = run_command("--grade easy --out taken")
    expect result.exit_code == 1 and result.stdout == "" and result.stderr.starts_with("sofa: ")
  })
}

test "both pages are saved even if nobody reads their names" with scenarios {
  with_tool(() => {
    tool = start_command("--grade easy --case 7")
    tool.close_output()
    expect tool.wait_for_exit(10s) == 141
    expect read_file("sofa-easy-7.svg") is not none
    expect read_file("sofa-easy-7-answer.svg") is not none
  })
}

test "whatever stops a run, a sheet has its answer, and nothing is named until both are saved"
    with scenarios {
  set_time_limit(120s)
  with_tool(() => {
    _ = run_command("--grade easy --case 7 --out whole")
    result = simulate(() => run_command("--grade easy --case 7"))
    [sheet, answer] = ["sofa-easy-7.svg", "sofa-easy-7-answer.svg"].map(name => {
      saved = read_file(name)
      expect saved is none or saved == read_file("whole/{name}")
      saved is not none
    }) else panic("there are two pages")

    if sheet { expect answer }
    if result.exit_code == 0 or result.stdout != "" { expect sheet and answer }
  })
}
