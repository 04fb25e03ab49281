// A scene with exactly one explanation. The only way to make one is to try every route.
import ./scene { Scene, obeys_the_rules }
import ./sofa { Swing, Turn }

pub type Puzzle { pub readonly scene: Scene, pub readonly answer: List<Swing> }
  claim obeys_the_rules(@scene, @answer)
  claim every route: List<Swing> {
    if obeys_the_rules(@scene, route) { route == @answer }
  }

// Returns none unless the answer explains the scene, and nothing else does.
pub fn Puzzle.verify(scene: Scene, answer: List<Swing>) -> Puzzle? {
  claim if result is some(puzzle) { puzzle.scene == scene and puzzle.answer == answer }
  claim if result is none and obeys_the_rules(scene, answer) { has_another_route(scene, answer) }

  if not scene.is_explained_by(answer) or has_rival(scene, answer, []) { return none }
  Puzzle { scene, answer }
}

pub spec fn has_another_route(scene: Scene, answer: [Swing]) -> Bool {
  any route: List<Swing> { obeys_the_rules(scene, route) and route != answer }
}

// Whether some other route explains the scene, of those that begin with the swings so far.
fn has_rival(scene: Scene, answer: [Swing], so_far: [Swing]) -> Bool {
  claim if result { has_another_route(scene, answer) }
  claim if not result {
    every route: List<Swing> {
      if obeys_the_rules(scene, route) and begins_with(route, so_far) { route == answer }
    }
  }

  sofa = scene.sofa_after(so_far, so_far.size)
  if sofa.lies_like(scene.finish) { return so_far != answer and scene.is_explained_by(so_far) }

  if next_swing(scene, so_far, :clockwise) is some(swing)
      and has_rival(scene, answer, so_far + [swing]) {
    return true
  }

  next_swing(scene, so_far, :counterclockwise) is some(swing)
    and has_rival(scene, answer, so_far + [swing])
}

// Returns none if that turn would break a rule at once.
fn next_swing(scene: Scene, so_far: [Swing], turn: Turn) -> Swing? {
  swing = try scene.sofa_after(so_far, so_far.size).swing(turn, scene.size)
  if scene.has_been(so_far, so_far.size, swing.after()) { return none }
  if scene.clues.any(clue => clue.fate == :standing and swing.sweeps(clue.square)) { return none }
  swing
}

spec fn begins_with(route: [Swing], so_far: [Swing]) -> Bool {
  so_far.size <= route.size and every i in 0..so_far.size { route[i] == so_far[i] }
}
