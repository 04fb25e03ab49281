// Decides how much help a solver gets. hint_words.stet has the wording.
import ./generator { Grade }
import ./incident { Incident }
import ./reasoning { Inference, infer }
import ./rider { Rider, rider_on }
import ./scene { Scene, obeys_the_rules }
import ./sofa { Square, Swing }
import ./workings { Direction, Mistake, Workings, has_ends, is_swing_number }

pub type Amount = nudge | swing | all

// Says where to look, and holds no swing. `number` counts from 1 at the swing's own end.
pub data Nudge {
  direction: Direction,
  number: Int,
  rider: Rider,
  look_ahead: Int,
  watch: List<Square>,
}

pub data Hint { nudge: Nudge, inference: Inference }

pub type Help = wrong(List<Mistake>) | solved | nudge(Nudge) | swing(Hint) | all(List<Hint>)

pub fn help(incident: Incident, workings: Workings, amount: Amount) -> Help {
  // I'm told that I'm wrong just when I am, and that I've solved it just when I have.
  claim (result is :wrong(_)) == not workings.are_right(incident.puzzle.answer)
  claim (result is :solved)
    == (workings.are_right(incident.puzzle.answer)
      and workings.size() >= incident.puzzle.answer.size)

  // I get no more than I asked for, and it's true.
  claim match result {
    :wrong(_) | :solved => true
    :nudge(nudge) => amount == :nudge and is_next(nudge, workings, incident.grade)
    :swing(hint) => amount == :swing
      and is_next(hint.nudge, workings, incident.grade)
      and is_true(hint, incident.puzzle.answer)
    :all(hints) => amount == :all
      and hints.size == incident.puzzle.answer.size - workings.size()
      and every hint in hints {
        is_true(hint, incident.puzzle.answer) and hint.nudge.look_ahead <= incident.grade.look_ahead
      }
  }

  mistakes = workings.mistakes(incident.puzzle.answer)
  if not mistakes.is_empty() { return :wrong(mistakes) }
  if workings.size() >= incident.puzzle.answer.size { return :solved }
  match amount {
    :nudge => :nudge(next_hint(incident.grade, incident.puzzle.scene, workings).nudge)
    :swing => :swing(next_hint(incident.grade, incident.puzzle.scene, workings))
    :all => :all(remaining_hints(incident, workings))
  }
}

// Whether the nudge is about my next swing at its end, and looks no further ahead than my grade.
spec fn is_next(nudge: Nudge, workings: Workings, grade: Grade) -> Bool {
  nudge.number == workings.swings(nudge.direction).size + 1
    and 1 <= nudge.look_ahead <= grade.look_ahead
}

// Whether the hint gives the swing that the route has at the end and the count that its nudge
// names.
spec fn is_true(hint: Hint, route: [Swing]) -> Bool {
  hint.inference.direction == hint.nudge.direction
    and is_swing_number(route, hint.nudge.direction, hint.nudge.number, hint.inference.swing)
}

// The nudges for the hint page, which leaves out the steps that only have to try a swing.
pub fn paper_nudges(incident: Incident) -> List<Nudge> {
  claim every nudge in result { 2 <= nudge.look_ahead <= incident.grade.look_ahead }

  remaining_hints(incident, Workings {})
    .map(hint => hint.nudge)
    .filter(nudge => nudge.look_ahead >= 2)
}

fn remaining_hints(incident: Incident, take workings: Workings) -> List<Hint> {
  proved require has_ends(incident.puzzle.answer, workings.outward, workings.homeward)
  claim result.size == incident.puzzle.answer.size - (old workings).size()
  claim every hint in result {
    is_true(hint, incident.puzzle.answer) and hint.nudge.look_ahead <= incident.grade.look_ahead
  }

  var hints = List<Hint>()
  while workings.size() < incident.puzzle.answer.size {
    invariant has_ends(incident.puzzle.answer, workings.outward, workings.homeward)

    hint = next_hint(incident.grade, incident.puzzle.scene, workings)
    workings.add(hint.inference.swing, hint.inference.direction)
    hints.push(hint)
  }

  hints
}

// This isn't given the answer. The grade's look-ahead gets from a blank sheet to the answer, and
// having more of the answer penciled in at the other end never makes a step harder.
fn next_hint(grade: Grade, scene: Scene, workings: Workings) -> Hint {
  claim is_next(result.nudge, workings, grade)
  claim every route: List<Swing> {
    if obeys_the_rules(scene, route) and has_ends(route, workings.outward, workings.homeward) {
      is_true(result, route)
    }
  }

  inference = infer(scene, workings, grade.look_ahead) else panic("the grade's look finds a step")
  named = Set.of(inference.reasons.filter_map(reason => reason.grief.square()))
  nudge = Nudge {
    direction: inference.direction,
    number: workings.swings(inference.direction).size + 1,
    rider: rider_on(inference.swing.from, scene.start),
    look_ahead: inference.look_ahead,
    watch: named.keys().sorted_by(square => square.reading_order()),
  }

  Hint { nudge, inference }
}
