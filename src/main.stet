import cli
import io
import system
import ./generator { Grade }
import ./head_start { SwingCount }
import ./hint_words { help_lines }
import ./hints { Amount, help }
import ./incident { Incident }
import ./printout { PageFile, Printout }
import ./puzzle_page { puzzle_page }
import ./workings { NotASwing, Workings, has_ends }

// This is as many digits as the masthead has room for.
type CaseNumber = Int where 0 <= it <= 999_999_999_999

// Writes a printable puzzle about two unicyclists and a sofa, and its answer page.
data Options {
  grade: Grade = :medium,   // how far ahead the solver has to look
  case: CaseNumber?,        // which puzzle to make, instead of a random one
  out: cli.File?,           // the folder to write to, instead of this one
  head_start: SwingCount?,  // draw up to N of the opening swings on the sheet
  hint_page: Bool,          // also write a page of hints
  hint: Amount?,            // print help with a case, and save nothing
  start: Text?,             // the crossings that your swings from START land on, such as C9,C7
  end: Text?,               // the crossings that the riders came from, last swing first
}
  where hint is none or head_start is none, "--hint saves nothing, so it can't take --head-start",
    hint is none or case is not none, "--hint needs --case",
    hint is none or out is none, "--hint saves nothing, so it can't take --out",
    hint is none or not hint_page, "--hint saves nothing, so it can't take --hint-page",
    hint is not none or (start is none and end is none), "--start and --end need --hint"

Options is cli.Cli {
  grade as "-g --grade",
  case as "-c --case N",
  out as "-o --out FOLDER",
  head_start as "--head-start N",
  hint as "--hint",
  start as "--start CROSSINGS",
  end as "--end CROSSINGS"
}

fn main() -> u8 {
  options = cli.read<Options>("sofa") catch e { return cli.report(e) }
  incident = Incident(options.grade, options.case else Random.below(1_000_000))
  if options.hint is some(amount) {
    print_help(incident, amount, options.start else "", options.end else "") catch e {
      return refuse(e)
    }

    return 0
  }

  folder = Folder { path: options.out?.path() else ".", typed: options.out?.text() else "." }
  write_case(folder, incident, options.head_start, options.hint_page) catch e {
    return io.report(1, "sofa: {e}")
  }

  0
}

fn print_help(incident: Incident, amount: Amount, from_start: Str, from_end: Str) {
  claim never uses files

  workings = Workings.read(incident.puzzle.scene, from_start, from_end)
  for line in help_lines(incident, help(incident, workings, amount)) { Console.print(line) }
}

fn refuse(e: NotASwing) -> u8 {
  option: Literal = if e.direction == :forward { "--start" } else { "--end" }
  io.report(
    2,
    "sofa: entry {e.number} of {option}, {e.entry}, isn't a quarter circle on the map for the rider whose turn it is",
  )
}

fn write_case(folder: Folder, incident: Incident, most_swings: SwingCount?, wants_hints: Bool) {
  // The sheet is given no swings but the answer's first, and no more than were asked for.
  claim before puzzle_page(_, _, _, _, drawn) {
    has_ends(incident.puzzle.answer, drawn, []) and drawn.size <= (most_swings else 0)
  }

  printout = Printout.of(incident, most_swings, wants_hints)

  // The sheet goes last, so that a run that's cut short never leaves it without the other pages.
  io.make_folders(folder.path)
  for page in printout.companions { folder.save(page) }
  folder.save(printout.sheet)

  // The names come after all else, since printing to a closed pipe ends the program.
  if printout.warning is some(warning) { io.print_error("sofa: {warning}") }
  folder.print_name(printout.sheet)
  for page in printout.companions { folder.print_name(page) }
}

// Where the pages go. A Path's own text drops any /./, so names are made from what was typed.
type Folder { path: Path, typed: Text }

fn Folder.name_of(self, page: PageFile) -> Text { "{@typed.trim_end_chars("/")}/{page.name}" }

fn Folder.save(self, page: PageFile) {
  path: Path = "{@path}/{page.name}"
  io.save(path, page.svg) catch e {
    // The error has the Path's own text, such as club//NAME for `--out club/`. It should call the
    // page what a successful run would have.
    fail io.Error { ..e, path: e.path.replace(path.display(), @name_of(page)) }
  }
}

// A name that isn't UTF-8 has escapes in its text, so this prints the system's own bytes.
fn Folder.print_name(self, page: PageFile) {
  Stdout.write(concat([system.raw_path(@name_of(page)).bytes(), "\n"]))
}
