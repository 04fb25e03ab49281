// A case's pages, for tests to read.
import random
import ./answer_page { answer_page }
import ./incident { Incident }
import ./press { Page }
import ./puzzle_page { puzzle_page }
import ./report { Report }

pub fn sheet_for(incident: Incident, swings_drawn: Int = 0) -> Page {
  opening = incident.puzzle.answer[..swings_drawn]
  puzzle_page(incident.grade, incident.number, incident.puzzle.scene, incident.exhibits, opening)
}

pub fn report_for(incident: Incident) -> Report {
  var rng = random.new(incident.number)
  Report.on(incident, edit rng)
}

pub fn answer_for(incident: Incident) -> Page { answer_page(incident, report_for(incident)) }

// The sheet, plain and with the longest head start, and the answer page.
pub fn pages_with_the_map(incident: Incident) -> List<Page> {
  [sheet_for(incident), sheet_for(incident, 6), answer_for(incident)]
}

// Some things have triangles in them, so a test that looks for arrowheads leaves them out.
pub fn without_things(incident: Incident) -> Incident { Incident { ..incident, exhibits: [] } }
