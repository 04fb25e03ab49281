import ./incident { Incident }
import ./proofreading { overflowing, wording }

test "the sheet gives its grade's look-ahead and who swung last, and fits the paper" {
  grade = each(Grade.all)
  incident = Incident(grade, each(1, 2, 999_999_999_999))
  page = puzzle_page(grade, incident.number, incident.puzzle.scene, incident.exhibits)
  last = if incident.puzzle.answer.size % 2 == 1 { "Pinkerton" } else { "Bluett" }
  expect wording(page).contains("Pinkerton swung first, and {last} swung last.")
  expect wording(page).contains("look up to {grade.look_ahead} swings ahead")
  expect overflowing(page) == []
}
