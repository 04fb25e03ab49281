// Decides which of the answer's swings are drawn on the sheet for a beginner.
import ./incident { Incident }
import ./reasoning { deduce }
import ./sofa { Square, Swing }

pub type SwingCount = Int where 1 <= it <= 6

// The most opening swings, up to `most`, that leave the rest of the puzzle as hard as its grade.
pub fn head_start(incident: Incident, most: SwingCount) -> List<Swing> {
  for count in reverse 1..=most {
    opening = incident.puzzle.answer[..count]
    if keeps_the_grade(incident, opening) { return opening }
  }

  panic("the first swing has no other way to go, so drawing it makes nothing easier")
}

// The grade has to be true whether or not the solver knows that a swing just missed the cake.
fn keeps_the_grade(incident: Incident, opening: [Swing]) -> Bool {
  needs_grades_look(incident, opening, none) and incident.exhibits.all(exhibit => {
    exhibit.thing != :wedding_cake or needs_grades_look(incident, opening, exhibit.square)
  })
}

fn needs_grades_look(incident: Incident, opening: [Swing], near_miss: Square?) -> Bool {
  look_ahead = incident.grade.look_ahead
  deduce(incident.puzzle.scene, look_ahead, near_miss, opening)?.look_ahead == look_ahead
}
