import ./sketches { penciled, route, scene_of }
import ./sofa { all_squares }

const trip = "A1 C1 C3 E3 E5"

fn read(from_start: Str, from_end: Str) -> Workings {
  Workings.read(scene_of(5, trip), from_start, from_end)
}

expect read("C3,E3", "C3") == penciled(route(trip), 2, 1)
expect read(" c3, e3 ", "c3,C1,a1") == penciled(route(trip), 2, 3)
expect read("", " ") == Workings {}
expect read("C3,,E3", "") fails NotASwing { direction: :forward, number: 2, entry: "" }
expect read("", "C3,") fails NotASwing { direction: :backward, number: 2, entry: "" }

// The way round by G3 is off this map.
test "only a quarter circle on the map, by the rider whose turn it is, is read as a swing" {
  (from_start, from_end, expected) = each(
    ("?", "", "C3"),
    ("C3,?", "", "A3 E3"),
    ("C3,A3,?", "", "A1 A5"),
    ("", "?", "C3"),
    ("", "C3,?", "C1 C5"),
  )

  readable = all_squares(13).map(square => square.name()).filter(name => {
    _ = read(from_start.replace("?", name), from_end.replace("?", name)) catch _ { return false }
    true
  })

  expect readable.join(" ") == expected
}

test "an entry is a crossing's name and nothing else" {
  entry = each("C", "3", "C03", "C+3", "C3C3", "C 3", "C3;E3", "é3", "C99999999999999999999")
  expect read(entry, "") fails NotASwing { direction: :forward, number: 1, entry }
}

test "a list's first wrong swing is its mistake, even if it finds the route again" {
  mistakes = read("C3,A3,A1,C1,C3,E3", "C3,C1").mistakes(route(trip))
  expect mistakes == [Mistake { direction: :forward, number: 2, crossing: sketches.square("A3") }]
}
