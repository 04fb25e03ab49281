// Decides how much help a solver gets. hint_words.stet has the wording.
import ./generator { Grade }
import ./incident { Incident }
import ./reasoning { Inference, infer }
import ./scene { Scene }
import ./sofa { Square }
import ./street_map { Rider, rider_on }
import ./workings { Direction, Mistake, Workings }

pub type Amount = nudge | swing | all

// Says where to look, and holds no swing. `number` counts from 1 at the swing's own end.
pub data Nudge {
  direction: Direction,
  number: Int,
  rider: Rider,
  look_ahead: Int,
  watch: List<Square>,
}

pub data Hint { nudge: Nudge, inference: Inference }

pub type Help = wrong(List<Mistake>) | solved | nudge(Nudge) | swing(Hint) | all(List<Hint>)

pub fn help(incident: Incident, workings: Workings, amount: Amount) -> Help {
  mistakes = workings.mistakes(incident.puzzle.answer)
  if not mistakes.is_empty() { return :wrong(mistakes) }
  if workings.size() >= incident.puzzle.answer.size { return :solved }
  match amount {
    :nudge => :nudge(next_hint(incident.grade, incident.puzzle.scene, workings).nudge)
    :swing => :swing(next_hint(incident.grade, incident.puzzle.scene, workings))
    :all => :all(remaining_hints(incident, workings))
  }
}

// The nudges for the hint page, which leaves out the steps that only have to try a swing.
pub fn paper_nudges(incident: Incident) -> List<Nudge> {
  remaining_hints(incident, Workings {})
    .map(hint => hint.nudge)
    .filter(nudge => nudge.look_ahead >= 2)
}

fn remaining_hints(incident: Incident, take workings: Workings) -> List<Hint> {
  var hints = List<Hint>()
  while workings.size() < incident.puzzle.answer.size {
    hint = next_hint(incident.grade, incident.puzzle.scene, workings)
    workings.add(hint.inference.swing, hint.inference.direction)
    hints.push(hint)
  }

  hints
}

// The grade's look-ahead gets from a blank sheet to the answer, and having more of the answer
// penciled in at the other end never makes a step harder.
fn next_hint(grade: Grade, scene: Scene, workings: Workings) -> Hint {
  inference = infer(scene, workings, grade.look_ahead) else panic("the grade's look finds a step")
  named = Set.of(inference.reasons.filter_map(reason => reason.grief.square()))
  nudge = Nudge {
    direction: inference.direction,
    number: workings.swings(inference.direction).size + 1,
    rider: rider_on(inference.swing.from, scene.start),
    look_ahead: inference.look_ahead,
    watch: named.keys().sorted_by(square => square.reading_order()),
  }

  Hint { nudge, inference }
}
