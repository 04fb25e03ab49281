// Decides which of the answer's swings are drawn on the sheet for a beginner.
import ./incident { Incident }
import ./reasoning { deduce }
import ./sofa { Square, Swing }
import ./workings { has_ends }

pub type SwingCount = Int where 1 <= it <= 6

// The most opening swings, up to `most`, that leave the rest of the puzzle as hard as its grade.
pub fn head_start(incident: Incident, most: SwingCount) -> List<Swing> {
  require most < incident.puzzle.answer.size

  // Every swing is the answer's, and they run on from START without a gap.
  claim 1 <= result.size <= most and has_ends(incident.puzzle.answer, result, [])

  // The grade is still true, and I get fewer swings than I asked for only to keep it so.
  claim is_graded_truly_after(incident, result)
  claim every count in result.size + 1..=most {
    not is_graded_truly_after(incident, incident.puzzle.answer[..count])
  }

  for count in reverse 1..=most {
    opening = incident.puzzle.answer[..count]
    if keeps_the_grade(incident, opening) { return opening }
  }

  panic("the first swing has no other way to go, so drawing it makes nothing easier")
}

spec fn is_graded_truly_after(incident: Incident, opening: [Swing]) -> Bool {
  (scene, look_ahead) = (incident.puzzle.scene, incident.grade.look_ahead)
  deduce(scene, look_ahead, none, opening) is some(deduction)
    and deduction.route == incident.puzzle.answer
    and deduction.look_ahead == look_ahead
    and deduce(scene, look_ahead, incident.cake, opening)?.look_ahead == look_ahead
}

// The grade has to be true whether or not the solver knows that a swing just missed the cake.
fn keeps_the_grade(incident: Incident, opening: [Swing]) -> Bool {
  needs_grades_look(incident, opening, none) and needs_grades_look(incident, opening, incident.cake)
}

fn needs_grades_look(incident: Incident, opening: [Swing], near_miss: Square?) -> Bool {
  look_ahead = incident.grade.look_ahead
  deduce(incident.puzzle.scene, look_ahead, near_miss, opening)?.look_ahead == look_ahead
}
