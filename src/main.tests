// These tests, and those in the command_ files, run the real main on a simulated machine.
import server/scenarios { run_command }

pub fn with_tool(scene: fn()) {
  scenarios.run(main, autostart: false, files: [("taken", "")], scene)
}

test "a bad option exits with 2" with scenarios {
  options = each(
    "--grade impossible",
    "--case -1",
    "--case 1000000000000",
    "extra",
    "--hint nudge",
    "--case 7 --hint everything",
    "--case 7 --hint nudge --out sheets",
    "--case 7 --hint nudge --hint-page",
    "--grade easy --case 16 --start C9",
    "--grade easy --case 16 --end G7",
  )

  with_tool(() => {
    result = run_command(options)
    expect result.exit_code == 2 and result.stdout == ""
  })
}

test "a case number that's too large, or missing from a hint, is refused by name" with scenarios {
  (options, named) =
    each(("--case 1000000000000", "--case"), ("--grade easy --hint nudge", "--hint needs --case"))
  with_tool(() => {
    result = run_command(options)
    expect result.exit_code == 2 and result.stdout == "" and result.stderr.contains(named)
  })
}
