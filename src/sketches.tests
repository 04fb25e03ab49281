// Scenes and routes that tests can write out by hand.
import ./scene { Clue, Scene }
import ./sofa { Sofa, Square, Swing }
import ./workings { Workings }

// Reads a square's name, such as C3.
pub fn square(name: Str) -> Square {
  row = name[1..].to_int() else panic("not a square")
  Square { x: Int(name[0]) - 65, y: row - 1 }
}

// Reads the two squares that the riders start on, and then each landing in turn.
pub fn route(stops: Str) -> List<Swing> {
  squares = stops.words().map(name => square(name))
  List.filled_by(squares.size - 2, i => {
    Swing { from: squares[i], anchor: squares[i + 1], to: squares[i + 2] }
  })
}

// A scene that begins and ends where the trip does.
pub fn scene_of(size: Int, trip: Str, fallen: Str = "", standing: Str = "") -> Scene {
  swings = route(trip)
  start: Sofa = swings[0].before()
  clues = fallen.words().map(name => Clue { square: square(name), fate: :fallen })
    + standing.words().map(name => Clue { square: square(name), fate: :standing })
  Scene { size, start, finish: swings[swings.size - 1].after(), clues }
}

// The route's first few swings and its last few.
pub fn penciled(swings: [Swing], from_start: Int, from_end: Int) -> Workings {
  Workings {
    outward: swings.first_items(from_start),
    homeward: swings.last_items(from_end).reversed(),
  }
}

// Each way to have some of the route penciled in, with a gap left.
pub fn all_workings(swings: [Swing]) -> List<Workings> {
  var all = List<Workings>()
  for from_start in 0..swings.size {
    for from_end in 0..swings.size - from_start { all.push(penciled(swings, from_start, from_end)) }
  }

  all
}
