// Decides which of the answer's swings are drawn on the sheet for a beginner.
import ./generator { is_graded_truly, needs_grades_look }
import ./incident { Incident }
import ./sofa { Swing }
import ./workings { has_ends }

pub type SwingCount = Int where 1 <= it <= 6

// The most opening swings, up to `most`, that leave the rest of the puzzle as hard as its grade.
pub fn head_start(incident: Incident, most: SwingCount) -> List<Swing> {
  require most < incident.puzzle.answer.size

  // Every swing is the answer's, and they run on from START without a gap.
  claim 1 <= result.size <= most and has_ends(incident.puzzle.answer, result, [])

  // The grade is still true, and I get fewer swings than I asked for only to keep it so.
  claim is_graded_truly(incident.grade, incident.puzzle, incident.cake, result)
  claim every count in result.size + 1..=most {
    not is_graded_truly(
      incident.grade,
      incident.puzzle,
      incident.cake,
      incident.puzzle.answer[..count],
    )
  }

  (grade, scene) = (incident.grade, incident.puzzle.scene)
  for count in reverse 1..=most {
    opening = incident.puzzle.answer[..count]
    if needs_grades_look(grade, scene, none, opening)
        and needs_grades_look(grade, scene, incident.cake, opening) {
      return opening
    }
  }

  panic("the first swing has no other way to go, so drawing it makes nothing easier")
}
