// How the command finds and names the folder of --out. test/find_the_pages.py tries links.
import server/scenarios { CommandResult, read_file, run_command, write_file }
import ./main { with_tool }

test "a folder that can't be made exits with 1" with scenarios {
  with_tool(() => {
    result = run_command("--grade easy --out taken")
    expect result.exit_code == 1 and result.stdout == "" and result.stderr.starts_with("sofa: ")
  })
}

test "a folder that ends in slashes is printed with one" with scenarios {
  (options, name) = each(
    ("--grade easy --case 16 --out sheets/", "sheets/sofa-easy-16"),
    ("--grade easy --case 16 --out ./", "./sofa-easy-16"),
    ("--grade fiendish --case 64 --out club/june//", "club/june/sofa-fiendish-64"),
  )

  with_tool(() => {
    expect run_command(options) == CommandResult { stdout: "{name}.svg\n{name}-answer.svg\n" }
  })
}

test "the short options work, with the largest case number" with scenarios {
  name = "club/./june/sofa-easy-999999999999"
  with_tool(() => {
    expect run_command("-g easy -c 999999999999 -o club/./june")
      == CommandResult { stdout: "{name}.svg\n{name}-answer.svg\n" }
  })
}

test "each name is the folder as I typed it, one slash and the page, and opens that page"
    with scenarios {
  set_time_limit(120s)
  folder =
    each("", ".", "club", "/club", "//club", "././club", "club/.", "club/./june", "club//june")
  slashes = each("", "/", "///")
  if folder == "" and slashes == "" { return }
  with_tool(() => {
    result =
      run_command("--grade easy --case 16 --head-start 3 --hint-page --out {folder}{slashes}")
    names = ["head-start", "answer", "hints"].map(ending => "{folder}/sofa-easy-16-{ending}.svg")
    expect result == CommandResult { stdout: "{names.join("\n")}\n" }
    for name in names { expect read_file(name) is not none }
  })
}

test "a page that can't be saved is named with one slash too" with scenarios {
  with_tool(() => {
    expect run_command("--grade easy --case 16 --out club/sofa-easy-16.svg").exit_code == 0
    expect run_command("--grade easy --case 16 --out club//")
      == CommandResult { exit_code: 1, stderr: "sofa: \"club/sofa-easy-16.svg\": it's a folder\n" }
  })
}

test "a folder that has the sheet's name keeps its file" with scenarios {
  with_tool(() => {
    write_file("club/sofa-easy-16.svg/mine.txt", "Keep this.\n")
    result = run_command("--grade easy --case 16 --out club//")
    expect result.exit_code == 1
      and result.stdout == ""
      and result.stderr.contains("club/sofa-easy-16.svg")
    expect read_file("club/sofa-easy-16.svg/mine.txt") == "Keep this.\n"
  })
}

test "a file isn't taken for a folder because of a slash" with scenarios {
  with_tool(() => {
    result = run_command("--grade easy --case 16 --out taken/")
    expect result.exit_code == 1 and result.stdout == "" and result.stderr.contains("taken")
    expect read_file("taken") == ""
  })
}
