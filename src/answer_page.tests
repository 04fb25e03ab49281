import ./generator { Grade, most_casualties }
import ./map_reading { arrowheads, lettering, maps_on }
import ./overprinting { illegible }
import ./press { Ink }
import ./proofreading { overflowing, wording }
import ./sample_pages { answer_for, report_for, without_things }
import ./track_checking { expect_numbered_tracks_with_arrows, expect_tracks, ink_of_swing }

test "the columns are lettered from A, and the rows are numbered from 1" {
  grade = each(Grade.all)
  [map] = maps_on(answer_for(Incident(grade, 1))) else panic("there's one map")
  expect map.size == grade.size
  letters = "ABCDEFGHIJKLM"
  for row in 0..map.size {
    for column in 0..map.size {
      expect map.name_at(map.center(column, row)) == "{letters[column..column + 1]}{row + 1}"
    }
  }
}

test "the first rider's swings are all pink, and the second's all blue" {
  incident = Incident(each(Grade.all), each(1, 2))
  expect_tracks(answer_for(incident), incident.puzzle.answer)
}

test "each swing's track goes around the other rider, with its number and an arrow the right way" {
  incident = Incident(each(Grade.all), each(1, 2))
  page = answer_for(without_things(incident))
  expect_numbered_tracks_with_arrows(page, incident.puzzle.answer)

  // There's no arrow off the map either.
  expect Ink.all.sum(ink => arrowheads(page, ink).size) == incident.puzzle.answer.size
}

test "each rider's stops are listed under their name, all in their own ink" {
  incident = Incident(each(Grade.all), each(1, 2))
  (ink, initial, name) = each((Ink.pink, "P", "Pinkerton"), (Ink.blue, "B", "Bluett"))
  page = answer_for(incident)
  frame = maps_on(page)[0].frame
  beside_the_map = lettering(page)
    .filter(word => word.at.x > frame.high.x and frame.low.y < word.at.y < frame.high.y)
  title = beside_the_map.first_where(word => word.text == name) else panic("each rider is named")
  column = beside_the_map
    .filter(word => (word.at.x - title.at.x).abs() < 8.0)
    .sorted_by(word => (word.at.y, word.at.x))

  var expected = "{initial} {name}"
  for i, swing in incident.puzzle.answer {
    if ink_of_swing(i) == ink { expected.add(" {i + 1} {swing.to.name()}") }
  }

  expect column.map(word => word.text).join(" ") == expected
  expect column.all(word => word.ink == ink and not word.is_white)
}

test "the whole report is on the page, in order" (number: u32) {
  incident = Incident(:easy, number)
  report = report_for(incident)
  page = answer_page(incident, report)
  rows = report.entries.map(entry => {
    "{entry.swing_number} {entry.rider.title} {entry.square} {entry.account}"
  })

  expect wording(page)
    .ends_with("{report.summary} SWING RIDER AT CASUALTY {rows.join(" ")} {report.findings}")
  expect overflowing(page) == []
}

test "the longest report fits the paper" {
  incident = Incident(:fiendish, 1)
  entry = report.Entry {
    swing_number: 32,
    rider: :pinkerton,
    square: "M13",
    account: "x".repeat(80),
  }

  two_lines = "word ".repeat(40)
  longest = Report {
    summary: two_lines,
    entries: List.filled(most_casualties, entry),
    findings: two_lines,
  }

  expect overflowing(answer_page(incident, longest)) == []
}

// Two tracks run along START in the first case, and one along each side of END in the second.
test "START and END can be read where tracks run along the sofa" {
  expect illegible(answer_for(Incident(:easy, each(0, 236)))) == []
}
