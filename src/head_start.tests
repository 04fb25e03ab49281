import ./generator { Grade }
import ./plain_reasoning { is_solvable }

test "a head start is the first swings of the answer" {
  (most, landings) = each((1, "C9"), (3, "C9 C7 E7"), (6, "C9 C7 E7 E5 C5 C3"))
  expect head_start(Incident(:easy, 16), most).map(swing => swing.to.name()).join(" ") == landings
}

// In medium case 2, the only step that takes a look of 4 is swing 4. In case 9 the hardest steps
// are at the other end, and swing 2 would make them easier. In case 508, swing 4 would only make
// things easier for someone who knows about the cake.
test "a head start stops short of a swing that would make the case easier than its grade" {
  (number, longest) = each((2, 3), (9, 1), (508, 3))
  incident = Incident(:medium, number)
  for most in 1..=6 { expect head_start(incident, most).size == min(most, longest) }
}

test "a plain model needs the grade's look after a head start, and less after any longer one" (
  grade: Grade,
  number: u32,
  most: SwingCount,
) {
  set_time_limit(120s)
  incident = Incident(grade, number)
  (scene, look) = (incident.puzzle.scene, grade.look_ahead)
  drawn = head_start(incident, most)
  for known in [none, incident.cake] {
    expect is_solvable(scene, look, known, drawn) and not is_solvable(scene, look - 1, known, drawn)
  }

  for count in drawn.size + 1..=most {
    expect is_solvable(scene, look - 1, incident.cake, incident.puzzle.answer[..count])
  }
}
