import random
import ./generator { Grade, most_casualties }
import ./map_reading { areas, arrowheads, bounds_of, distance, lettering, maps_on }
import ./overprinting { illegible }
import ./press { Ink }
import ./proofreading { overflowing, wording }

fn report_on(incident: Incident) -> Report {
  var rng = random.new(incident.number)
  Report.on(incident, edit rng)
}

fn printed(incident: Incident) -> Page { answer_page(incident, report_on(incident)) }

// The riders take turns, and pink goes first.
fn ink_of_swing(index: Int) -> Ink {
  if index % 2 == 0 { :pink } else { :blue }
}

test "the columns are lettered from A, and the rows are numbered from 1" {
  grade = each(Grade.all)
  [map] = maps_on(printed(Incident(grade, 1))) else panic("there's one map")
  expect map.size == grade.size
  letters = "ABCDEFGHIJKLM"
  for row in 0..map.size {
    for column in 0..map.size {
      expect map.name_at(map.center(column, row)) == "{letters[column..column + 1]}{row + 1}"
    }
  }
}

test "the first rider's swings are all pink, and the second's all blue" {
  incident = Incident(each(Grade.all), each(1, 2))
  page = printed(incident)
  map = maps_on(page)[0]
  for ink in Ink.all {
    var expected = List<(Text, Text)>()
    for i, swing in incident.puzzle.answer {
      if ink_of_swing(i) == ink { expected.push((swing.from.name(), swing.to.name())) }
    }

    expect map.tracks(page, ink).map(track => (map.name_at(track.from), map.name_at(track.to)))
      == expected
  }
}

test "each swing's track goes around the other rider, with its number and an arrow the right way" {
  incident = Incident(each(Grade.all), each(1, 2))

  // Some things have triangles in them, so leave them out.
  page = answer_page(Incident { ..incident, exhibits: [] }, report_on(incident))
  map = maps_on(page)[0]
  route = incident.puzzle.answer
  numbers = lettering(page).filter(word => map.holds(word.at) and word.text.to_int() is not none)
  expect numbers.size == route.size
  expect Ink.all.sum(ink => arrowheads(page, ink).size) == route.size

  for i, swing in route {
    ink = ink_of_swing(i)
    track = map.tracks(page, ink)[i / 2]
    anchor = map.find(swing.anchor.name())
    expect (distance(track.middle, anchor) - 2.0 * map.pitch()).abs() < 0.1
    expect arrowheads(page, ink).count(arrowhead => arrowhead.follows(track, anchor)) == 1

    // The number is white, on a disc of the rider's ink.
    [number] = numbers.filter(word => distance(word.at, track.middle) < 1.0)
      else panic("each track has one number")
    expect number.text == "{i + 1}" and number.ink == ink and number.is_white
    expect areas(page, ink, "MCCCCZ").any(disc => {
      distance(bounds_of(disc).center(), number.at) < 0.5 and bounds_of(disc).extent().x > 4.0
    })
  }
}

test "each rider's stops are listed under their name, all in their own ink" {
  incident = Incident(each(Grade.all), each(1, 2))
  (ink, initial, name) = each((Ink.pink, "P", "Pinkerton"), (Ink.blue, "B", "Bluett"))
  page = printed(incident)
  frame = maps_on(page)[0].frame
  beside_the_map = lettering(page)
    .filter(word => word.at.x > frame.high.x and frame.low.y < word.at.y < frame.high.y)
  title = beside_the_map.first_where(word => word.text == name) else panic("each rider is named")
  column = beside_the_map
    .filter(word => (word.at.x - title.at.x).abs() < 8.0)
    .sorted_by(word => (word.at.y, word.at.x))

  var expected = "{initial} {name}"
  for i, swing in incident.puzzle.answer {
    if ink_of_swing(i) == ink { expected.add(" {i + 1} {swing.to.name()}") }
  }

  expect column.map(word => word.text).join(" ") == expected
  expect column.all(word => word.ink == ink and not word.is_white)
}

test "the whole report is on the page, in order" (number: u32) {
  incident = Incident(:easy, number)
  report = report_on(incident)
  page = answer_page(incident, report)
  rows = report.entries.map(entry => {
    "{entry.swing_number} {entry.rider.title} {entry.square} {entry.account}"
  })

  expect wording(page)
    .ends_with("{report.summary} SWING RIDER AT CASUALTY {rows.join(" ")} {report.findings}")
  expect overflowing(page) == []
}

test "the longest report fits the paper" {
  incident = Incident(:fiendish, 1)
  entry = report.Entry {
    swing_number: 32,
    rider: :pinkerton,
    square: "M13",
    account: "x".repeat(80),
  }

  two_lines = "word ".repeat(40)
  longest = Report {
    summary: two_lines,
    entries: List.filled(most_casualties, entry),
    findings: two_lines,
  }

  expect overflowing(answer_page(incident, longest)) == []
}

// Two tracks run along START in the first case, and one along each side of END in the second.
test "START and END can be read where tracks run along the sofa" {
  expect illegible(printed(Incident(:easy, each(0, 236)))) == []
}
