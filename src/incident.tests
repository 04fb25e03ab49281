import ./plain_reasoning { is_solvable }
import ./scene { Clue }
import ./sketches { route, square }

expect Thing.all.size >= generator.most_clues

test "each clue gets one thing, and no thing appears twice" (number: u32) {
  incident = Incident(:easy, number)
  shown = incident.exhibits.map(exhibit => Clue { square: exhibit.square, fate: exhibit.fate })
  expect Set.of(shown) == Set.of(incident.puzzle.scene.clues)
  expect Set.of(incident.exhibits.map(exhibit => exhibit.thing)).size == shown.size
}

test "the melons and the policeman fall, and the sofa just misses the cake" (number: u32) {
  incident = Incident(:easy, number)
  by_thing = Map.of(incident.exhibits, exhibit => (exhibit.thing, exhibit))
  expect by_thing.get(:melon_stall)?.fate == :fallen and by_thing.get(:policeman)?.fate == :fallen
  cake = by_thing.get(:wedding_cake) else panic("there's always a cake")
  expect cake.fate == :standing and cake.square == incident.cake
  expect incident.puzzle.answer.any(swing => swing.just_misses(cake.square))
}

test "the casualties are the fallen things, once each" (number: u32) {
  incident = Incident(:easy, number)
  listed = casualties(incident.exhibits, incident.puzzle.answer)
    .map(casualty => casualty.exhibit.square.name())
  expect listed.sorted() == incident.puzzle.scene.squares(:fallen).map(at => at.name()).sorted()
}

fn order_of_falling(squares: Str, stops: Str) -> Text {
  exhibits = squares.words()
    .map(name => Exhibit { thing: :goose, square: square(name), fate: :fallen, lean: :left })
  casualties(exhibits, route(stops))
    .map(casualty => "{casualty.swing_number}:{casualty.exhibit.square.name()}")
    .join(" ")
}

test "things fall at the first swing that hits them, as the sofa comes round to each" {
  expect order_of_falling("E3 D2 C3 C2 B3 B2 A2 D1", "A1 C1 C3 E3")
    == "1:A2 1:B2 1:B3 1:C2 1:C3 2:D1 2:D2 2:E3"
  expect order_of_falling("A3 B2 B1 A2", "C3 C1 A1 A3") == "1:B2 1:A2 1:B1 2:A3"
}

// The lists that furnish gets are in an order that comes from the answer, and it mustn't show.
test "but for the cake, any thing may be in any square, and lean either way" {
  fallen = "A1 B2 C3 D4".words().map(name => square(name))
  standing = "E5 F6 G7".words().map(name => square(name))
  var counts = Map<(Square, Thing), Int>(), leaning_left = Map<Square, Int>()
  var rng = random.new(1)
  for _ in 0..2300 {
    for exhibit in furnish(fallen, standing, edit rng) {
      counts.increment((exhibit.square, exhibit.thing))
      if exhibit.lean == :left { leaning_left.increment(exhibit.square) }
    }
  }

  for at in fallen + standing {
    for thing in Thing.all {
      fair_share = match thing {
        :wedding_cake => if at == standing[0] { 2300 } else { 0 }
        :melon_stall | :policeman => if fallen.has(at) { 575 } else { 0 }
        else => if fallen.has(at) { 50 } else if at == standing[0] { 0 } else { 100 }
      }

      // This allows four standard deviations.
      expect ((counts.get((at, thing)) else 0) - fair_share).pow(2) <= 16 * fair_share
    }

    expect 1050 < (leaning_left.get(at) else 0) < 1250
  }
}

test "no standing thing was just missed more often than the cake" (number: u32) {
  incident = Incident(:easy, number)
  escapes = incident.exhibits.filter(exhibit => exhibit.fate == :standing).map(exhibit => {
    (incident.puzzle.answer.count(swing => swing.just_misses(exhibit.square)), exhibit.thing)
  })

  expect escapes.has((escapes.map(escape => escape.0).max() else 0, Thing.wedding_cake))
}

// Whether a plain model needs exactly this look, both knowing of the cake's near miss and not.
fn needs_exactly(incident: Incident, look: Int) -> Bool {
  near_misses: List<Square?> = [none, incident.cake]
  near_misses.all(near_miss => {
    is_solvable(incident.puzzle.scene, look, near_miss)
      and not is_solvable(incident.puzzle.scene, look - 1, near_miss)
  })
}

test "knowing of the cake's near miss doesn't shorten the look" {
  set_time_limit(120s)
  (grade, number, look) =
    each((Grade.fiendish, 373, 8), (Grade.hard, 116, 6), (Grade.medium, 250, 4))
  expect needs_exactly(Incident(grade, number), look)
}

test "any case needs its grade's look, with the cake's near miss as without" (
  grade: Grade,
  number: u32,
) {
  set_time_limit(120s)
  expect needs_exactly(Incident(grade, number), grade.look_ahead)
}
