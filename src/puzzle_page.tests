import random
import ./figure { Bounds, Point }
import ./head_start { SwingCount }
import ./hints { help }
import ./incident { Incident }
import ./map_reading { areas, arrowheads, bounds_of, distance, lettering, maps_on, sightings }
import ./overprinting {
  buried_arrowheads, drawings_over_a_third_hidden, illegible, things_of_unclear_fate,
}
import ./press { Mark }
import ./proofreading { overflowing, wording }
import ./reasoning { Grief }
import ./sample_pages { sheet_for, without_things }
import ./track_checking { expect_numbered_tracks_with_arrows }
import ./workings { Workings }

test "the sheet gives its grade's look-ahead and who swung last, and fits the paper" {
  grade = each(Grade.all)
  incident = Incident(grade, each(1, 2, 999_999_999_999))
  page = sheet_for(incident)
  last = if incident.puzzle.answer.size % 2 == 1 { "Pinkerton" } else { "Bluett" }
  expect wording(page).contains("Pinkerton swung first, and {last} swung last.")
  expect wording(page).contains("look up to {grade.look_ahead} swings ahead")
  expect overflowing(page) == []
}

// The proof that there's one route is about scene.obeys_the_rules. If these words have to change,
// check that they still say the same as it does.
test "the sheet prints each rule that the route has to obey" {
  rule = each(
    "carried it between them from START to END.",
    "1 They take turns. One wobbles in place while the other swings a quarter circle around them, "
      + "either way, to another crossing.",
    "2 A swing flattens all eight squares that the sofa passes over. Only the far crossing escapes.",
    "3 The sofa hit everything fallen, at least once, and nothing that is still standing.",
    "4 It never left the map, or came back to a position that it had been in. A rider may come "
      + "back to a crossing.",
  )

  expect wording(sheet_for(Incident(:easy, 1))).contains(rule)
}

test "rule 5 goes on to stuck ends and cut-offs, with a head start or without" {
  incident = Incident(:easy, each(1, 34))
  expect wording(sheet_for(incident, each(0, 6))).contains(
    "5 Just one route fits. Work from both ends, and expect to look up to 2 swings ahead to rule "
      + "out a wrong turn. A turn is also wrong if it leaves the other end stuck, or leaves no way "
      + "in, or no way out, for something fallen that the sofa has yet to hit."
  )
}

// A new kind of reason doesn't compile until the sheet's words for it are here.
table words_for(grief: Grief) -> Str {
  :hits(_)           => "nothing that is still standing"
  :repeats           => "or came back to a position"
  :joins_without(_)  => "The sofa hit everything fallen"
  :strands_other_end => "leaves the other end stuck"
  :cuts_off(_)       => "leaves no way in, or no way out, for something fallen"
}

test "the sheet names every way of ruling out a turn that solving it at its grade takes" (
  grade: Grade,
  number: u32,
  swings_drawn: SwingCount?,
) {
  set_time_limit(120s)
  incident = Incident(grade, number)
  words = wording(sheet_for(incident, swings_drawn else 0))
  blank = Workings.read(incident.puzzle.scene, "", "")
  :all(hints) = help(incident, blank, :all) else panic("it's not solved yet")
  for hint in hints {
    if hint.inference.reasons.is_empty() { expect words.contains("never left the map") }
    for reason in hint.inference.reasons { expect words.contains(words_for(reason.grief)) }
  }
}

// The least sizes are in millimeters. A word on the map goes with the size of a square, so its
// least is for a map of one square, and is divided by the number of squares across.
const least_map_width = 149.4
const least_prose_size = 3.2

table MapWord       | least_size: F64 {
  swing_number      | 46.4
  initial_at_start  | 42.5
  initial_at_finish | 53.7
  start_or_end      | 39.8
}

fn kind_of_word(text: Str, square: Square, scene: Scene) -> MapWord {
  match text {
    "START" | "END" => :start_or_end
    "P" | "B" => if scene.start.covers(square) { :initial_at_start } else { :initial_at_finish }
    else => :swing_number
  }
}

test "the sheet's map and its type are large enough, on the map and off it" {
  incident = Incident(each(Grade.all), 1)
  page = sheet_for(incident, 1)
  map = maps_on(page)[0]
  expect map.frame.extent().x >= least_map_width
  var on_map = List<Text>()
  for mark in page.marks {
    :words(text, baseline, font) = mark.shape else continue
    if map.holds(baseline) {
      (x, y) = map.cell_at(baseline)
      kind = kind_of_word(text, Square { x, y }, incident.puzzle.scene)
      expect font.size * F64(map.size) >= kind.least_size
      on_map.push(text)
    } else if baseline.y > map.frame.high.y and text.size > 30 {
      expect font.size >= least_prose_size
    }
  }

  expect on_map.sorted().join(" ") == "1 B B END P P START"
}

test "the key shows a burst over FALLEN, and a line of ground over STANDING" {
  (label, fate) = each(("FALLEN", Fate.fallen), ("STANDING", Fate.standing))
  page = sheet_for(Incident(:easy, 1))
  [word] = lettering(page).filter(word => word.text == label) else panic("it's in the key once")
  above =
    sightings(page).filter(thing => thing.at.y < word.at.y and distance(thing.at, word.at) < 15.0)
  expect above.map(thing => thing.fate) == [fate]
}

test "the sample swing tints what the sofa passes over, and spares the cake" {
  page = sheet_for(Incident(:easy, 1))
  [_, sample] = maps_on(page) else panic("the sample is below the map")
  expect sample.size == 3
  tinted = areas(page, :pink, "MLLLZ")
    .map(area => bounds_of(area))
    .filter(area => sample.holds(area.center()))
    .filter(area => distance(area.extent(), point(sample.pitch(), sample.pitch())) < 0.01)
    .map(area => sample.cell_at(area.center()))
  expect tinted.sorted() == [(0, 0), (0, 1), (0, 2), (1, 0), (1, 1), (1, 2), (2, 1), (2, 2)]

  things = sightings(page).filter(thing => sample.holds(thing.at))
  expect things.map(thing => (sample.cell_at(thing.at), thing.fate)) == [((2, 0), Fate.standing)]
  words = lettering(page).filter(word => sample.holds(word.at)).sorted_by(word => word.at.x)
  expect words.map(word => (sample.cell_at(word.at), word.text))
    == [((0, 2), "B"), ((1, 2), "SOFA"), ((2, 2), "P")]

  // P goes around B, and up.
  [track] = sample.tracks(page, :pink) else panic("there's one swing")
  expect sample.cell_at(track.from) == (2, 2) and sample.cell_at(track.to) == (0, 0)
  expect arrowheads(page, :pink).any(arrowhead => arrowhead.follows(track, sample.center(0, 2)))
}

test "the things are printed in reading order, and so not in the order that they fell" {
  incident = Incident(each(Grade.all), each(1, 2))
  page = sheet_for(incident)
  map = maps_on(page)[0]
  cells = sightings(page).filter(thing => map.holds(thing.at)).map(thing => map.cell_at(thing.at))
  expect cells.size == incident.puzzle.scene.clues.size
  expect cells.map(((column, row)) => (row, column)).is_sorted()
}

// The generator picks its clues from the answer, so their order could tell something about it.
test "the sheet doesn't depend on the order of the scene's clues" (seed: u32) {
  incident = Incident(:easy, seed)
  var scene = copy incident.puzzle.scene, rng = random.new(seed)
  rng.shuffle(edit scene.clues)
  expect puzzle_page(:easy, seed, scene, incident.exhibits).marks == sheet_for(incident).marks
}

// Anything that hinted at the route, even in white, would differ from one case to the next.
test "two sheets differ only in their case numbers, their last riders, their things and their ends" {
  grade = each(Grade.all)
  (one, other) = (Incident(grade, 1), Incident(grade, each(2, 3)))
  expect background(sheet_for(one), [one, other]) == background(sheet_for(other), [one, other])
}

// All of a sheet's marks, but for those that stay on what's occupied in either incident.
fn background(page: Page, incidents: [Incident]) -> List<Mark> {
  map = maps_on(page)[0]
  is_occupied = List.filled_by(map.size * map.size, i => {
    square = Square { x: i % map.size, y: i / map.size }
    incidents.any(incident => {
      scene = incident.puzzle.scene
      scene.start.covers(square)
        or scene.finish.covers(square)
        or scene.clues.any(clue => clue.square == square)
    })
  })

  page.marks.filter(mark => {
    if mark.shape is :words(text, _, _)
        and (text.starts_with("Case ") or text.ends_with("swung last.")) {
      return false
    }

    not points_of(mark).all(p => {
      (column, row) = map.cell_at(p)
      map.holds(p) and is_occupied[row * map.size + column]
    })
  })
}

test "a sheet says how many swings are drawn, and a plain one says nothing of it" {
  incident = Incident(:easy, 16)
  (count, sentence) = each(
    (1, "The first swing is drawn for you."),
    (2, "The first 2 swings are drawn for you."),
    (6, "The first 6 swings are drawn for you."),
  )

  page = sheet_for(incident, count)
  expect lettering(page).count(line => line.text == sentence) == 1 and overflowing(page) == []
  expect not wording(sheet_for(incident)).contains("drawn for you")
}

test "a head start has each of its swings in its rider's ink, with its number and its arrow" {
  incident = Incident(each(Grade.all), 1)
  count = each(1..=6)
  page = sheet_for(without_things(incident), count)
  expect_numbered_tracks_with_arrows(page, incident.puzzle.answer[..count])
}

test "a head start adds one sentence to the plain sheet, and marks only where its swings went" {
  incident = Incident(each(Grade.all), each(1, 2))
  count = each(1, 3, 6)
  (plain, page) = (sheet_for(incident), sheet_for(incident, count))
  map = maps_on(plain)[0]
  swept = incident.puzzle.answer[..count].map(swing => {
    Bounds.around([swing.from, swing.to].map(square => point(F64(square.x), F64(square.y))))
  })

  var kept = 0, sentences = 0
  for mark in page.marks {
    if plain.marks.get(kept) == mark {
      kept += 1
    } else if mark.shape is :words(text, _, _) and text.ends_with(" drawn for you.") {
      sentences += 1
    } else {
      expect swept.any(box => points_of(mark).all(p => {
        (column, row) = map.cell_at(p)
        box.low.x <= F64(column) <= box.high.x and box.low.y <= F64(row) <= box.high.y
      }))
    }
  }

  expect kept == plain.marks.size and sentences == 1
}

fn points_of(mark: Mark) -> List<Point> {
  match mark.shape {
    :words(_, baseline, _) => [baseline]
    :fill(figure) | :line(figure, _) | :dashes(figure, _) => figure.points()
  }
}

// In each of these, four of the first six tracks cross one fallen thing.
test "a clue can be read where a head start's tracks are thickest" {
  incident = each(Incident(:easy, 14), Incident(:hard, 59))
  page = sheet_for(incident, 6)
  expect drawings_over_a_third_hidden(page, sheet_for(incident)) == []
  expect things_of_unclear_fate(page) == [] and illegible(page) == []
}

test "a head start leaves most of each fallen thing's drawing, and all of its arrows" (
  grade: Grade,
  number: u32,
) {
  set_time_limit(120s)
  incident = Incident(grade, number)
  expect drawings_over_a_third_hidden(sheet_for(incident, 6), sheet_for(incident)) == []
  expect buried_arrowheads(sheet_for(without_things(incident), 6)) == []
}
