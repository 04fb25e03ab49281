// All that a run has to save and to say about a case, worked out before any file is touched.
import random
import ./answer_page { answer_page }
import ./head_start { SwingCount, head_start }
import ./hint_page { hint_page }
import ./hints { paper_nudges }
import ./incident { Incident }
import ./puzzle_page { puzzle_page }
import ./report { Report }
import ./sofa { Swing }

pub data PageFile { name: Text, svg: Text }

// The sheet's companions are its answer, and then any hint page.
pub data Printout { sheet: PageFile, companions: List<PageFile>, warning: Text? }

pub fn Printout.of(incident: Incident, most_swings: SwingCount?, wants_hints: Bool) -> Printout {
  (grade, number) = (incident.grade, incident.number)
  plan = plan_sheet(incident, most_swings)

  // The report's words and each page's grain and slip come from this one stream, so the order below
  // fixes every byte of a case. The hint page is last, so that asking for it changes nothing else.
  var rng = random.new(number)
  report = Report.on(incident, edit rng)
  sheet =
    puzzle_page(grade, number, incident.puzzle.scene, incident.exhibits, plan.opening).svg(edit rng)
  answer = answer_page(incident, report).svg(edit rng)
  var companions: List<PageFile> = [file_for(incident, "-answer", answer)]
  if wants_hints {
    hints = hint_page(grade, number, paper_nudges(incident)).svg(edit rng)
    companions.push(file_for(incident, "-hints", hints))
  }

  Printout { sheet: file_for(incident, plan.name_ending, sheet), companions, warning: plan.warning }
}

fn file_for(incident: Incident, name_ending: Str, take svg: Text) -> PageFile {
  PageFile { name: "sofa-{incident.grade.name}-{incident.number}{name_ending}.svg", svg }
}

// All that a head start changes.
type SheetPlan { opening: List<Swing>, name_ending: Text, warning: Text? }

fn plan_sheet(incident: Incident, most_swings: SwingCount?) -> SheetPlan {
  most = most_swings else return SheetPlan { opening: [], name_ending: "", warning: none }
  opening = head_start(incident, most)
  warning: Text? = if opening.size < most {
    "drew {opening.size} of {most} swings, since more would make the puzzle easier than its grade"
  } else {
    none
  }

  SheetPlan { opening, name_ending: "-head-start", warning }
}
