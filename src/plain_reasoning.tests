// A slow model of the look-ahead, with no tables and nothing to undo. A half of the route is the
// list of positions from one end, and the half from the finish runs backward in time.
import ./reasoning { Grief, Inference, Reason }
import ./scene { Scene }
import ./sofa { Sofa, Square, Swing, all_squares }
import ./workings { Direction, Workings }

type Half = List<Sofa>

fn tip(half: Half) -> Sofa { half[half.size - 1] }

// The swings from here that spare what's standing, and end on fresh ground or at the goal.
fn options(scene: Scene, from: Sofa, goal: Sofa, taken: [Sofa]) -> List<Swing> {
  from.swings(scene.size).filter(swing => is_open(scene, swing, goal, taken))
}

fn is_open(scene: Scene, swing: Swing, goal: Sofa, taken: [Sofa]) -> Bool {
  not scene.squares(:standing).any(square => swing.sweeps(square))
    and (swing.after().lies_like(goal) or not taken.any(sofa => sofa.lies_like(swing.after())))
}

fn goes_on(scene: Scene, from: Sofa, goal: Sofa, taken: List<Sofa>, look: Int) -> Bool {
  look == 0 or from.lies_like(goal) or options(scene, from, goal, taken).any(swing => {
    goes_on(scene, swing.after(), goal, taken + [swing.after()], look - 1)
  })
}

// A swing explains a fallen thing by hitting it, and the cake by having it at its far crossing.
fn explains(swing: Swing, square: Square, cake: Square?) -> Bool {
  if square == cake { swing.just_misses(square) } else { swing.sweeps(square) }
}

// The swings that explain the square, in the direction of time that this half is traveling in.
fn explanations(scene: Scene, cake: Square?, square: Square, half: Half) -> List<Swing> {
  var seen: List<Sofa> = [half[0]], swings = List<Swing>(), next = 0
  while next < seen.size {
    for swing in seen[next].swings(scene.size) {
      seen.push_unique(swing.after())
      if explains(swing, square, cake) { swings.push(swing) }
    }

    next += 1
  }

  swings
}

fn is_explained(square: Square, cake: Square?, half: Half) -> Bool {
  for i in 1..half.size {
    swing = Swing { from: half[i - 1].swinger, anchor: half[i].swinger, to: half[i].anchor }
    if explains(swing, square, cake) { return true }
  }

  false
}

fn looks_fine(scene: Scene, cake: Square?, near: Half, far: Half, look: Int) -> Bool {
  var unexplained = scene.squares(:fallen)
  if cake is some(square) { unexplained.push(square) }
  unexplained.retain(at => not is_explained(at, cake, near) and not is_explained(at, cake, far))
  if tip(near).lies_like(tip(far)) { return unexplained.is_empty() }
  if look == 0 { return true }

  goes_on(scene, tip(far), tip(near), near + far, look)
    and unexplained.all(square => is_in_reach(scene, cake, square, near, far, look))
    and not plausible(scene, cake, near, far, look).is_empty()
}

fn is_in_reach(
  scene: Scene,
  cake: Square?,
  square: Square,
  near: Half,
  far: Half,
  look: Int,
) -> Bool {
  taken = near + far
  explanations(scene, cake, square, near).any(swing => {
    with_swing = taken + [swing.before(), swing.after()]
    is_open(scene, swing, tip(far), taken)
      and is_open(scene, swing.reversed(), tip(near), taken)
      and goes_on(scene, swing.after(), tip(far), with_swing, look - 1)
      and goes_on(scene, swing.reversed().after(), tip(near), with_swing, look - 1)
  })
}

fn plausible(scene: Scene, cake: Square?, near: Half, far: Half, look: Int) -> List<Swing> {
  options(scene, tip(near), tip(far), near + far)
    .filter(swing => looks_fine(scene, cake, near + [swing.after()], far, look - 1))
}

// Whether the two ends can be joined by someone who always looks this many swings ahead, and who
// may know that a swing just missed the cake, or have the opening swings drawn for them.
pub fn is_solvable(scene: Scene, look: Int, cake: Square? = none, opening: [Swing] = []) -> Bool {
  var near: Half = [scene.start] + opening.map(swing => swing.after())
  var far: Half = [scene.finish.reversed()], stuck_ends = 0
  while not tip(near).lies_like(tip(far)) {
    if plausible(scene, cake, near, far, look) is [swing] {
      near.push(swing.after())
      stuck_ends = 0
    } else {
      stuck_ends += 1
      if stuck_ends == 2 { return false }
      swap(edit near, edit far)
    }
  }

  true
}

// The easiest step from the workings, with the reasons against the other swing.
pub fn next_step(scene: Scene, workings: Workings, max_look: Int) -> Inference? {
  outward: Half = [scene.start] + workings.outward.map(swing => swing.after())
  homeward: Half =
    [scene.finish.reversed()] + workings.homeward.map(swing => swing.reversed().after())
  for look in 1..=max_look {
    for direction in [Direction.forward, Direction.backward] {
      (near, far) = if direction == :forward { (outward, homeward) } else { (homeward, outward) }
      [swing] = plausible(scene, none, near, far, look) else continue
      return Inference {
        direction,
        swing: if direction == :forward { swing } else { swing.reversed() },
        look_ahead: look,
        reasons: tip(near)
          .swings(scene.size)
          .filter(other => other != swing)
          .flat_map(other => reasons_against(scene, other, near, far, look)),
      }
    }
  }

  none
}

fn reasons_against(scene: Scene, swing: Swing, near: Half, far: Half, look: Int) -> List<Reason> {
  if grief_of(scene, swing, near, far, look - 1) is some(grief) {
    return [Reason { crossings: [swing.to], grief }]
  }

  all_squares(scene.size)
    .flat_map(crossing => swing.after().swings(scene.size).filter(next => next.to == crossing))
    .flat_map(next => reasons_against(scene, next, near + [swing.after()], far, look - 1))
    .map(reason => Reason { crossings: [swing.to] + reason.crossings, grief: reason.grief })
}

fn grief_of(scene: Scene, swing: Swing, before: Half, far: Half, look_left: Int) -> Grief? {
  for square in all_squares(scene.size) {
    if swing.sweeps(square) and scene.squares(:standing).has(square) { return :hits(square) }
  }

  joins = swing.after().lies_like(tip(far))
  if not joins and (before + far).any(sofa => sofa.lies_like(swing.after())) { return :repeats }
  near = before + [swing.after()]
  unexplained = all_squares(scene.size).filter(at => {
    scene.squares(:fallen).has(at)
      and not is_explained(at, none, near)
      and not is_explained(at, none, far)
  })

  if joins { return :joins_without(unexplained[0]) }
  if look_left == 0 { return none }
  if not goes_on(scene, tip(far), tip(near), near + far, look_left) { return :strands_other_end }
  :cuts_off(
    try unexplained.first_where(at => not is_in_reach(scene, none, at, near, far, look_left))
  )
}
