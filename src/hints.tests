import random
import ./sketches { all_workings }

test "the hint page's way to find my place gives a nudge for my next swing, with look enough" {
  set_time_limit(120s)
  incident = Incident(each(Grade.all), each(1, 2, 3))
  (scene, nudges) = (incident.puzzle.scene, paper_nudges(incident))
  for workings in all_workings(incident.puzzle.answer) {
    // The page says to draw these swings first.
    if infer(scene, workings, 1) is not none { continue }
    nudge = nudges.first_where(nudge => nudge.number > workings.swings(nudge.direction).size)
      else panic("there's a nudge for a swing that I haven't drawn")
    expect nudge.number == workings.swings(nudge.direction).size + 1
    expect infer(scene, workings, nudge.look_ahead) is not none
  }
}

// The generator picks its clues from the answer, so their order could tell something about it.
test "a hint doesn't depend on the order of the scene's clues" (seed: u32) {
  puzzle = Incident(:easy, seed).puzzle
  var scene = copy puzzle.scene, rng = random.new(seed)
  rng.shuffle(edit scene.clues)
  for workings in rng.sample(all_workings(puzzle.answer), 20) {
    expect next_hint(:easy, scene, workings) == next_hint(:easy, puzzle.scene, workings)
  }
}

// The proofs don't say that there's always a hint, or who swings.
test "any right swings in any case get a nudge, for the rider whose turn it is" (
  grade: Grade,
  number: u32,
) {
  set_time_limit(120s)
  incident = Incident(grade, number)
  for workings in all_workings(incident.puzzle.answer) {
    :nudge(nudge) = help(incident, workings, :nudge) else panic("it's not solved yet")
    from_start = match nudge.direction {
      :forward => nudge.number
      :backward => incident.puzzle.answer.size + 1 - nudge.number
    }

    expect nudge.rider == if from_start % 2 == 1 { Rider.pinkerton } else { Rider.bluett }
  }
}
