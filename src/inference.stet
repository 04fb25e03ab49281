// The next step for someone who is partway through a scene. It's worked out from the scene and
// their own swings, and isn't given the answer or the cake's near miss.
part of reasoning

// The swing that has to come next in this direction, and how far ahead it takes to see that. The
// reasons rule out the other swing, and there are none if that one is off the map.
pub data Inference { direction: Direction, swing: Swing, look_ahead: Int, reasons: List<Reason> }

// A line of swings, by their crossings, and what rules out the last of them.
pub data Reason { crossings: List<Square>, grief: Grief }

pub type Grief =
  | hits(Square)
  | repeats
  | joins_without(Square)
  | strands_other_end
  | cuts_off(Square)

// The square of the thing that it's about, if there is one.
pub fn Grief.square(self) -> Square? {
  match self {
    :hits(square) | :joins_without(square) | :cuts_off(square) => square
    :repeats | :strands_other_end => none
  }
}

// Takes the shortest look that will do, and goes forward on a tie. The workings have to be right.
// Returns none if their ends have met, or if looking `max_look_ahead` swings ahead isn't enough.
pub fn infer(scene: Scene, workings: Workings, max_look_ahead: Int) -> Inference? {
  require scene.start.is_on_a_street(scene.size) and scene.finish.is_on_a_street(scene.size)

  // It never guesses: the swing comes next in every route that the rules and the workings allow.
  claim if result is some(inference) {
    every route: List<Swing> {
      if obeys_the_rules(scene, route) and has_ends(route, workings.outward, workings.homeward) {
        number = workings.swings(inference.direction).size + 1
        is_swing_number(route, inference.direction, number, inference.swing)
      }
    }
  }

  claim if result is some(inference) { 1 <= inference.look_ahead <= max_look_ahead }

  streets = Streets.of(scene, victims_in(scene, none))
  var pencil = Pencil.of(scene, streets, workings.outward, workings.homeward)
  if pencil.is_joined() { return none }
  step = try pencil.easiest_step(streets, max_look_ahead)
  proof forced_move_is_next(
    scene, streets, pencil, workings.outward, workings.homeward, step.move, step.direction,
  )
  (direction, look_ahead) = (step.direction, step.look_ahead)
  swing = streets.moves[step.move].swing
  reasons = direction.swings_from(direction.opposite.beyond(swing), scene.size)
    .filter(other => other != swing)
    .flat_map(other => pencil.reasons_against(scene, streets, [other], direction, look_ahead))
  Inference { direction, swing, look_ahead, reasons }
}

// Spells out why a look of this many swings rules out the last swing of the line. The ones before
// it are penciled in already. This makes the same tests as `is_plausible`, in the same order.
fn Pencil.reasons_against(
  self,
  scene: Scene,
  streets: Streets,
  line: [Swing],
  direction: Direction,
  look: Int,
) -> List<Reason> {
  require look >= 1

  swing = line[line.size - 1]
  var pencil = copy self
  if pencil.try_swing(scene, streets, swing, direction, look - 1) is some(grief) {
    return [Reason { crossings: line.map(each => direction.crossing(each)), grief }]
  }

  direction.swings_from(direction.beyond(swing), scene.size)
    .sorted_by(next => direction.crossing(next).reading_order())
    .flat_map(next => pencil.reasons_against(scene, streets, line + [next], direction, look - 1))
}

// Returns the first grief that the swing comes to, with `look` more swings of the look left. If
// there's none, it leaves the swing penciled in.
fn Pencil.try_swing(
  edit self,
  scene: Scene,
  streets: Streets,
  swing: Swing,
  direction: Direction,
  look: Int,
) -> Grief? {
  struck = scene.squares(:standing).filter(square => swing.sweeps(square))
  if struck.min_by(square => square.reading_order()) is some(square) { return :hits(square) }
  move = streets.move_for(swing)
  if not @may_enter(move.destination(direction), direction) { return :repeats }

  @draw(move, direction)
  unexplained = @unexplained(streets)
  if @is_joined() {
    (square, _) =
      unexplained.first() else panic("a swing that's ruled out doesn't finish the route")
    return :joins_without(square)
  }

  if look == 0 { return none }
  if not @has_way(streets, @tip(direction.opposite), direction.opposite, look) {
    return :strands_other_end
  }

  for (square, victim) in unexplained {
    if not @can_hit(streets, victim, look) { return :cuts_off(square) }
  }

  none
}

// The fallen squares that no penciled swing hits, in reading order, with their indexes as victims.
fn Pencil.unexplained(self, streets: Streets) -> List<(Square, Size)> {
  var found = List<(Square, Size)>()
  for index, victim in streets.victims {
    if @hit_counts[index] == 0 and victim is :fallen(square) { found.push((square, index)) }
  }

  found.sorted_by(((square, _)) => square.reading_order())
}
