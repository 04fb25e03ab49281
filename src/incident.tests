import ./scene { Clue }
import ./sketches { route, square }

expect Thing.all.size >= generator.most_clues

test "each clue gets one thing, and no thing appears twice" (number: u32) {
  incident = Incident(:easy, number)
  shown = incident.exhibits.map(exhibit => Clue { square: exhibit.square, fate: exhibit.fate })
  expect Set.of(shown) == Set.of(incident.puzzle.scene.clues)
  expect Set.of(incident.exhibits.map(exhibit => exhibit.thing)).size == shown.size
}

test "the melons and the policeman fall, and the sofa just misses the cake" (number: u32) {
  incident = Incident(:easy, number)
  by_thing = Map.of(incident.exhibits, exhibit => (exhibit.thing, exhibit))
  expect by_thing.get(:melon_stall)?.fate == :fallen and by_thing.get(:policeman)?.fate == :fallen
  cake = by_thing.get(:wedding_cake) else panic("there's always a cake")
  expect cake.fate == :standing
  expect incident.puzzle.answer.any(swing => swing.just_misses(cake.square))
}

test "the casualties are the fallen things, once each" (number: u32) {
  incident = Incident(:easy, number)
  listed = casualties(incident.exhibits, incident.puzzle.answer)
    .map(casualty => casualty.exhibit.square.name())
  expect listed.sorted() == incident.puzzle.scene.squares(:fallen).map(at => at.name()).sorted()
}

fn order_of_falling(squares: Str, stops: Str) -> Text {
  exhibits = squares.words()
    .map(name => Exhibit { thing: :goose, square: square(name), fate: :fallen, lean: :left })
  casualties(exhibits, route(stops))
    .map(casualty => "{casualty.swing_number}:{casualty.exhibit.square.name()}")
    .join(" ")
}

test "things fall at the first swing that hits them, as the sofa comes round to each" {
  expect order_of_falling("E3 D2 C3 C2 B3 B2 A2 D1", "A1 C1 C3 E3")
    == "1:A2 1:B2 1:B3 1:C2 1:C3 2:D1 2:D2 2:E3"
  expect order_of_falling("A3 B2 B1 A2", "C3 C1 A1 A3") == "1:B2 1:A2 1:B1 2:A3"
}
