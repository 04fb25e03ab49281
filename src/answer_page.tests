import random
import ./figure { Point }
import ./generator { Grade, most_casualties }
import ./press { Ink }
import ./proofreading { overflowing, wording }

fn report_on(incident: Incident) -> Report {
  var rng = random.new(incident.number)
  Report.on(incident, edit rng)
}

// The square under a point of the printed map.
fn square_name(p: Point, size: Int) -> Text {
  x = ((p.x - 21.0) / 138.0 * F64(size)).floor().to_int() else panic("on the page")
  y = ((p.y - 35.0) / 138.0 * F64(size)).floor().to_int() else panic("on the page")
  "{Char(u8(65 + x))}{y + 1}"
}

// The ends of each arc that's inked on one plate. Only a track is a single curve that leaves its
// square.
fn arcs_in(ink: Ink, page: Page, size: Int) -> List<(Text, Text)> {
  var arcs = List<(Text, Text)>()
  for mark in page.marks {
    :line(figure, _) = mark.shape else continue
    [from, _, _, to] = figure.points() else continue
    if mark.ink == ink and mark.coverage > 0.0 and figure.path_data().contains("C") {
      ends = (square_name(from, size), square_name(to, size))
      if ends.0 != ends.1 { arcs.push(ends) }
    }
  }

  arcs
}

test "the first rider's swings are all pink, and the second's all blue" {
  incident = Incident(each(Grade.all), each(1, 2))
  page = answer_page(incident, report_on(incident))
  var expected: List<List<(Text, Text)>> = [[], []]
  for i, swing in incident.puzzle.answer {
    expected[i % 2].push((swing.from.name(), swing.to.name()))
  }

  expect arcs_in(:pink, page, incident.grade.size) == expected[0]
  expect arcs_in(:blue, page, incident.grade.size) == expected[1]
}

test "the whole report is on the page, in order" (number: u32) {
  incident = Incident(:easy, number)
  report = report_on(incident)
  page = answer_page(incident, report)
  rows = report.entries.map(entry => {
    "{entry.swing_number} {entry.rider.title} {entry.square} {entry.account}"
  })

  expect wording(page)
    .ends_with("{report.summary} SWING RIDER AT CASUALTY {rows.join(" ")} {report.findings}")
  expect overflowing(page) == []
}

test "the longest report fits the paper" {
  incident = Incident(:fiendish, 1)
  entry = report.Entry {
    swing_number: 32,
    rider: :pinkerton,
    square: "M13",
    account: "x".repeat(80),
  }

  two_lines = "word ".repeat(40)
  longest = Report {
    summary: two_lines,
    entries: List.filled(most_casualties, entry),
    findings: two_lines,
  }

  expect overflowing(answer_page(incident, longest)) == []
}
