// The two riders, and whose turn it is.
import ./scene { Scene, is_possible_trip }
import ./sofa { MapSize, Sofa, Square, Swing }

pub table Rider | title: Str  | initial: Str {
  pinkerton     | "Pinkerton" | "P"
  bluett        | "Bluett"    | "B"
}

// Pinkerton swings first. Each swing takes a rider diagonally across a block, so the two keep to
// alternate crossings, like bishops.
pub fn rider_on(crossing: Square, start: Sofa) -> Rider {
  distance = (crossing.x - start.swinger.x).abs() + (crossing.y - start.swinger.y).abs()
  if distance % 4 == 0 { :pinkerton } else { :bluett }
}

// Telling the riders by their crossings gives Pinkerton the first swing of any trip and every other
// one after it, and Bluett the rest.
pub proof fn riders_take_turns(scene: Scene, route: List<Swing>, i: Size) {
  require scene.start.is_on_a_street(scene.size) and is_possible_trip(scene, route)
  require i < route.size
  claim route[i].before().is_on_a_street(scene.size)
  claim (rider_on(route[i].from, scene.start) == :pinkerton) == (i % 2 == 0)
  claim (rider_on(route[i].to, scene.start) == :pinkerton) == (i % 2 == 0)
  claim (rider_on(route[i].anchor, scene.start) == :bluett) == (i % 2 == 0)

  if i > 0 { riders_take_turns(scene, route, i - 1) }
  swing_keeps_its_rider(route[i], scene.start, scene.size)
}

proof fn swing_keeps_its_rider(swing: Swing, start: Sofa, size: MapSize) {
  require start.is_on_a_street(size)
  require swing.before().is_on_a_street(size) and swing.is_quarter_circle_on(size)
  claim rider_on(swing.to, start) == rider_on(swing.from, start)
  claim rider_on(swing.anchor, start) != rider_on(swing.from, start)
}
