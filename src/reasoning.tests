import random
import ./plain_reasoning
import ./puzzle { Puzzle }
import ./scene { Clue, fate_of }
import ./sketches { all_workings, penciled, route, scene_of, square }
import ./sofa { all_squares }

const short_way = "A1 C1 C3 E3 E5"
const long_way = "A1 C1 C3 E3 E1 G1 G3 E3 E5"

test "when each wrong swing hits something, one swing is far enough to look" {
  expect deduce(scene_of(7, short_way, standing: "E1 A3"), 9)
    == Deduction { route: route(short_way), look_ahead: 1 }
}

// From C3 and E3, the sofa could turn up toward E1 and G1, and only then would it be stopped by G3.
// From the finish, the way back by G3 is closed at once.
test "the route is worked from whichever end is easier" {
  expect deduce(scene_of(7, short_way, standing: "G3 A3"), 9)
    == Deduction { route: route(short_way), look_ahead: 1 }
}

// Going back from the finish, the sofa could have come by G3, but G1 and G5 close both ways to
// there.
test "a dead end takes a look as long as it is" {
  dead_end = scene_of(7, short_way, standing: "G1 A3 G5")
  expect deduce(dead_end, 9) == Deduction { route: route(short_way), look_ahead: 2 }
  expect deduce(dead_end, 1) is none
}

test "something fallen can force a detour" {
  deduction = deduce(scene_of(7, long_way, fallen: "G1", standing: "A3 G5 C5"), 9)
  expect deduction?.route == route(long_way)
}

test "a scene with two routes or with none is never solved" {
  expect deduce(scene_of(7, short_way, standing: "A3"), 12) is none
  expect deduce(scene_of(7, short_way, standing: "B2"), 12) is none
  expect deduce(scene_of(7, short_way, fallen: "A7", standing: "E1 A3"), 12) is none
}

// A random trip, with a random share of the squares as clues.
fn random_case(seed: u32) -> (Scene, List<Swing>) {
  var rng = random.new(seed), trip = route("A1 C1 C3")
  var scene = scene_of(9, "A1 C1 C3")
  for _ in 0..rng.between(2, 16) {
    open =
      scene.finish.swings(9).filter(swing => not scene.has_been(trip, trip.size, swing.after()))
    swing = rng.choice(open) else break
    trip.push(swing)
    scene.finish = swing.after()
  }

  squares = rng.sample(all_squares(9), rng.between(5, 60))
  scene.clues = squares.map(square => Clue { square, fate: fate_of(square, trip) })
  (scene, trip)
}

test "with a long enough look, reasoning agrees with trying every route" (seed: u32) {
  (scene, trip) = random_case(seed)
  expect deduce(scene, 40)?.route == Puzzle.verify(scene, trip)?.answer
}

test "the look-ahead is the least that will do" (seed: u32) {
  (scene, _) = random_case(seed)
  deduction = deduce(scene, 40) else return
  expect deduce(scene, deduction.look_ahead) == deduction
  expect deduce(scene, deduction.look_ahead - 1) is none
}

test "a plain model solves the same scenes with the same look" (seed: u32) {
  (scene, _) = random_case(seed)
  for look in 1..=4 {
    expect (deduce(scene, look) is not none) == plain_reasoning.is_solvable(scene, look)
  }
}

// Both ways spare these three, but each one's last swing just misses a different one.
test "a near miss is explained only by a swing that has it at its far crossing" {
  scene = scene_of(7, short_way, standing: "A3 C5 G5")
  expect deduce(scene, 12) is none
  expect deduce(scene, 12, near_miss: square("C5"))?.route == route(short_way)
  expect deduce(scene, 12, near_miss: square("G5"))?.route == route(long_way)
}

test "a plain model needs the same look when both know of a near miss" (seed: u32, pick: u8) {
  (scene, trip) = random_case(seed)
  missed = scene.squares(:standing).filter(at => trip.any(swing => swing.just_misses(at)))
  if missed.is_empty() { return }
  cake = missed[pick % missed.size]
  for look in 1..=4 {
    expect deduce(scene, look, cake)?.route
      == if plain_reasoning.is_solvable(scene, look, cake) { trip } else { none }
  }
}

test "swings that are drawn already take no look" {
  (dead_end, trip) = (scene_of(7, short_way, standing: "G1 A3 G5"), route(short_way))
  (count, look_ahead) = each((0, 2), (1, 2), (2, 2), (3, 0))
  expect deduce(dead_end, 9, opening: trip[..count]) == Deduction { route: trip, look_ahead }
}

test "a plain model needs the same look after the same opening swings" (seed: u32, pick: u8) {
  set_time_limit(120s)
  (scene, trip) = random_case(seed)
  missed = scene.squares(:standing).filter(at => trip.any(swing => swing.just_misses(at)))
  opening = trip[..pick % trip.size]
  for cake in [none, missed.first()] {
    for look in 1..=4 {
      expect deduce(scene, look, cake, opening)?.route
        == if plain_reasoning.is_solvable(scene, look, cake, opening) { trip } else { none }
    }
  }
}

test "the next step is at the easier end, and at the start if they're as easy" {
  (scene, trip) = (scene_of(7, short_way, standing: "G3 A3"), route(short_way))
  expect infer(scene, Workings {}, 9)
    == Inference { direction: :forward, swing: trip[0], look_ahead: 1, reasons: [] }
  reason = Reason { crossings: [square("G3")], grief: :hits(square("G3")) }
  expect infer(scene, penciled(trip, 2, 0), 9)
    == Inference { direction: :backward, swing: trip[2], look_ahead: 1, reasons: [reason] }
  expect infer(scene, penciled(trip, 2, 1), 9) is none
}

// The solver takes its steps in one order, and a person may have got further at either end.
test "no right swings make the next step harder than the scene's hardest" (seed: u32) {
  (scene, trip) = random_case(seed)
  deduction = deduce(scene, 40) else return
  for workings in all_workings(trip) {
    inference = infer(scene, workings, deduction.look_ahead) else panic("there's a step")
    expect inference.swing == match inference.direction {
      :forward => trip[workings.outward.size]
      :backward => trip[trip.size - 1 - workings.homeward.size]
    }
  }
}

// These scenes have up to 60 things in no order, so a swing often hits or cuts off several.
test "a plain model takes the same next step, for the same reasons" (seed: u32) {
  set_time_limit(120s)
  (scene, trip) = random_case(seed)
  if deduce(scene, 6) is none { return }
  for workings in all_workings(trip) {
    expect infer(scene, workings, 6) == plain_reasoning.next_step(scene, workings, 6)
  }
}
