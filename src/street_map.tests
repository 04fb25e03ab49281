import ./generator { Grade }
import ./incident { Incident }
import ./map_reading { areas, bounds_of, is_burst, maps_on, sightings }
import ./overprinting {
  broken_tracks, buried_arrowheads, bursts_over_half_hidden, illegible, things_of_unclear_fate,
}
import ./proofreading { wording }
import ./sample_pages { answer_for, pages_with_the_map, without_things }

const grid = Grid { corner: point(20.0, 40.0), width: 90.0, size: 9 }

// The names of the squares that a figure reaches into, going by the printed grid.
fn squares_under(figure: Figure) -> Set<Text> {
  Set.of(figure.points().map(p => {
    x = ((p.x - 20.0) / 10.0).floor().to_int() else panic("on the page")
    y = ((p.y - 40.0) / 10.0).floor().to_int() else panic("on the page")
    Square { x, y }.name()
  }))
}

const burst_tint = 0.62

test "each fallen thing has a burst in its own square, and nothing else has one or its tint" (
  number: u32,
) {
  incident = Incident(:easy, number)
  var page = Page("")
  draw_map(edit page, grid, incident.puzzle.scene, incident.exhibits)
  var bursts = List<Text>()
  for mark in page.marks {
    :fill(figure) = mark.shape else continue
    if is_burst(mark) { bursts.extend(squares_under(figure).keys()) }
    expect (mark.coverage == burst_tint) == is_burst(mark)
  }

  expect bursts.sorted() == incident.puzzle.scene.squares(:fallen).map(at => at.name()).sorted()
}

test "the sheets and the answer show each clue in the square that their labels name" {
  incident = Incident(each(Grade.all), each(1, 2))
  clues = incident.puzzle.scene.clues.map(clue => "{clue.square.name()} {clue.fate}")
  for page in pages_with_the_map(incident) {
    map = maps_on(page)[0]
    shown = sightings(page).filter(thing => map.holds(thing.at))
    expect shown.map(thing => "{map.name_at(thing.at)} {thing.fate}").sorted() == clues.sorted()
  }
}

test "the sheets and the answer draw the thing that the report will name, in its own square" {
  incident = Incident(each(Grade.all), 1)
  for page in pages_with_the_map(incident) {
    map = maps_on(page)[0]
    for exhibit in incident.exhibits {
      var alone = Page("")
      cell = Cell { center: map.find(exhibit.square.name()), width: map.pitch() }
      draw_thing(edit alone, exhibit.thing.drawing(), exhibit.fate, exhibit.lean, cell)
      expect Set.of(pen_strokes(page)).has_all(Set.of(pen_strokes(alone)))
    }
  }
}

fn pen_strokes(page: Page) -> List<Text> {
  page.marks.filter_map(mark => {
    if mark.shape is :line(figure, _) { figure.path_data() } else { none }
  })
}

test "the sheets and the answer show where the sofa and each rider began and ended, and no other words" {
  incident = Incident(each(Grade.all), each(1, 2, 3))
  route = incident.puzzle.answer
  (first, last) = (route[0], route[route.size - 1])
  (pink_end, blue_end) = if route.size % 2 == 1 {
    (last.to, last.anchor)
  } else {
    (last.anchor, last.to)
  }

  expected: List<Text> = [
    "{first.from.name()} pink P",
    "{first.before().middle().name()} blue START",
    "{first.anchor.name()} blue B",
    "{pink_end.name()} pink P",
    "{last.after().middle().name()} blue END",
    "{blue_end.name()} blue B",
  ]

  for page in pages_with_the_map(incident) {
    expect maps_on(page)[0].words(page) == expected.sorted()
  }
}

test "the sheets and the answer carry the case's number and its grade, in words and in pips" {
  (grade, name, pips) =
    each((Grade.easy, "EASY", 1), (Grade.medium, "MEDIUM", 2), (Grade.fiendish, "FIENDISH", 4))
  for page in pages_with_the_map(Incident(grade, 31)) {
    expect wording(page).contains(" {name} Case 31 ")
    expect areas(page, :blue, "MCCCCZ").count(pip => bounds_of(pip).high.y < 26.0) == pips
  }
}

test "every word on every map is clear of all other marks" (grade: Grade, number: u32) {
  set_time_limit(120s)
  for page in pages_with_the_map(Incident(grade, number)) { expect illegible(page) == [] }
}

test "no mark hides which way an arrow points" (grade: Grade, number: u32) {
  set_time_limit(120s)
  expect buried_arrowheads(answer_for(without_things(Incident(grade, number)))) == []
}

test "no mark hides whether a thing has fallen" (grade: Grade, number: u32) {
  set_time_limit(120s)
  for page in pages_with_the_map(Incident(grade, number)) {
    expect things_of_unclear_fate(page) == [] and bursts_over_half_hidden(page) == []
  }
}

// Four tracks cross E6 in the first case, and H7 in the second.
test "half of a burst is left where the tracks are thickest, and they're unbroken" {
  incident = each(Incident(:fiendish, 64), Incident(:easy, 14))
  expect pages_with_the_map(incident).map(page => bursts_over_half_hidden(page)) == [[], [], []]
  expect pages_with_the_map(incident).map(page => broken_tracks(page)) == [[], [], []]
}

test "no track is broken where it crosses a burst" (grade: Grade, number: u32) {
  set_time_limit(120s)
  for page in pages_with_the_map(Incident(grade, number)) { expect broken_tracks(page) == [] }
}
