// The command with --head-start.
import server/scenarios { CommandResult, read_file, run_command, start_command, write_file }
import ./main { with_tool }

fn short_by(drawn: Int, asked: Int) -> Text {
  "sofa: drew {drawn} of {asked} swings, since more would make the puzzle easier than its grade\n"
}

// Expects the run to save and name its pages, with a sheet that says what's `drawn` and no plain
// one.
fn expect_head_start(options: Str, name: Str, drawn: Str, warning: Str = "") {
  var names = "{name}-head-start.svg\n{name}-answer.svg\n"
  if options.contains("--hint-page") { names.add("{name}-hints.svg\n") }
  with_tool(() => {
    expect run_command(options) == CommandResult { stdout: names, stderr: warning }
    sheet = read_file("{name}-head-start.svg") else panic("it was written")
    expect sheet.contains(">The first {drawn} drawn for you.<")
    expect read_file("{name}.svg") is none
  })
}

test "--head-start saves its own sheet in place of the plain one, and names it first"
    with scenarios {
  (options, name, drawn) = each(
    ("--grade easy --case 16 --head-start 3", "./sofa-easy-16", "3 swings are"),
    ("--case 7 --head-start 6 --out sheets", "sheets/sofa-medium-7", "6 swings are"),
    ("--grade hard --case 5 --head-start 1 --hint-page --out club", "club/sofa-hard-5", "swing is"),
  )

  expect_head_start(options, name, drawn)
}

test "a short head start is saved and named as usual, with a warning" with scenarios {
  (options, name, drawn, warning) = each(
    ("--case 2 --head-start 6", "./sofa-medium-2", "3 swings are", short_by(3, 6)),
    ("--case 9 --head-start 6", "./sofa-medium-9", "swing is", short_by(1, 6)),
    ("--case 508 --head-start 6", "./sofa-medium-508", "3 swings are", short_by(3, 6)),
    (
      "--grade hard --case 2 --head-start 5 --hint-page --out club/",
      "club/sofa-hard-2",
      "3 swings are",
      short_by(3, 5),
    ),
  )

  expect_head_start(options, name, drawn, warning)
}

test "I'm warned just when the sheet has fewer swings than I asked for" with scenarios {
  set_time_limit(120s)
  (grade, number, asked) = (each("easy", "medium"), each(1, 2, 9), each(1..=6))
  with_tool(() => {
    result = run_command("--grade {grade} --case {number} --head-start {asked}")
    sheet = read_file("sofa-{grade}-{number}-head-start.svg") else panic("it was written")
    drawn =
      [2, 3, 4, 5, 6].first_where(count => sheet.contains(">The first {count} swings are")) else 1
    expect result.exit_code == 0 and result.stdout.lines().size == 2
    expect result.stderr == if drawn < asked { short_by(drawn, asked) } else { "" }
  })
}

test "whatever stops a run, a warning comes only once the pages are saved" with scenarios {
  set_time_limit(120s)
  with_tool(() => {
    result = simulate(() => run_command("--case 9 --head-start 6"))
    is_warned = result.stderr.contains(short_by(1, 6))
    for ending in ["head-start", "answer"] {
      if is_warned { expect read_file("sofa-medium-9-{ending}.svg") is not none }
    }
  })
}

test "I'm warned even if nobody reads the names" with scenarios {
  with_tool(() => {
    tool = start_command("--case 9 --head-start 6")
    tool.close_output()
    expect tool.wait_for_exit(10s) == 141 and tool.stderr() == short_by(1, 6)
  })
}

test "--head-start leaves a plain sheet alone, and changes neither of the other pages"
    with scenarios {
  with_tool(() => {
    expect run_command("--grade easy --case 16 --hint-page --out plain").exit_code == 0
    write_file("sofa-easy-16.svg", "mine")
    expect run_command("--grade easy --case 16 --hint-page --head-start 6").exit_code == 0
    expect read_file("sofa-easy-16.svg") == "mine"
    for name in ["sofa-easy-16-answer.svg", "sofa-easy-16-hints.svg"] {
      expect read_file(name) is not none and read_file(name) == read_file("plain/{name}")
    }
  })
}

test "a head start that's out of range, or with --hint, is refused by name" with scenarios {
  options = each(
    "--grade easy --case 16 --head-start 0",
    "--grade easy --case 16 --head-start 7",
    "--grade easy --case 16 --head-start -1",
    "--grade easy --case 16 --head-start 2.5",
    "--grade easy --case 16 --head-start",
    "--grade easy --case 16 --head-start 3 --hint nudge",
    "--grade easy --case 16 --head-start 3 --hint nudge --hint-page --out .",
    "--head-start 3 --hint nudge",
  )

  with_tool(() => {
    result = run_command(options)
    expect result.exit_code == 2 and result.stdout == "" and result.stderr.contains("--head-start")
    for ending in ["", "-head-start", "-answer"] {
      expect read_file("sofa-easy-16{ending}.svg") is none
    }
  })
}
