// The words of a hint.
import ./hints { Help, Hint, Nudge }
import ./incident { Exhibit, Incident }
import ./reasoning { Grief }
import ./sofa { Square }
import ./workings { Direction, Mistake }

pub fn help_lines(incident: Incident, help: Help) -> List<Text> {
  grade = incident.grade.name
  var lines: List<Text> = ["{grade[..1].upper_ascii()}{grade[1..]} case {incident.number}"]
  match help {
    :wrong(mistakes) => lines.append(mistakes.map(mistake => mistake_line(mistake)))
    :solved => lines.push("Solved.")
    :nudge(nudge) => lines.push(nudge_line(nudge))
    :swing(hint) => lines.append(hint_lines(hint, incident.exhibits))
    :all(hints) => {
      for hint in hints { lines.append(hint_lines(hint, incident.exhibits)) }
      lines.push("Solved.")
    }
  }

  lines
}

fn mistake_line(mistake: Mistake) -> Text {
  "From {end_name(mistake.direction)}, swing {mistake.number} ({mistake.crossing.name()}) is wrong."
}

pub fn nudge_line(nudge: Nudge) -> Text {
  "From {end_name(nudge.direction)}, swing {nudge.number} ({nudge.rider.title}): "
    + "look {nudge.look_ahead} ahead."
    + if nudge.watch.is_empty() { "" } else { " Watch {listed(nudge.watch)}." }
}

fn hint_lines(hint: Hint, exhibits: [Exhibit]) -> List<Text> {
  (direction, reasons) = (hint.inference.direction, hint.inference.reasons)
  var lines: List<Text> = [nudge_line(hint.nudge)]
  if reasons.is_empty() { lines.push("  The other way leaves the map.") }
  for reason in reasons {
    lines.push("  {listed(reason.crossings)}: {grief_words(reason.grief, exhibits)}.")
  }

  crossing = direction.crossing(hint.inference.swing)
  lines.push("  So {hint.nudge.rider.title} {motion(direction)} {crossing.name()}.")
  lines
}

fn grief_words(grief: Grief, exhibits: [Exhibit]) -> Text {
  match grief {
    :hits(square) => "hits {thing_at(square, exhibits)}"
    :repeats => "repeats a position"
    :joins_without(square) => "joins the ends, but misses {thing_at(square, exhibits)}"
    :strands_other_end => "leaves the other end stuck"
    :cuts_off(square) => "cuts off {thing_at(square, exhibits)}"
  }
}

fn thing_at(square: Square, exhibits: [Exhibit]) -> Text {
  exhibit =
    exhibits.first_where(exhibit => exhibit.square == square) else panic("each clue has a thing")
  "the {exhibit.thing.title.lower_ascii()} at {square.name()}"
}

fn listed(squares: [Square]) -> Text { squares.map(square => square.name()).join(", ") }

table end_name(direction: Direction) -> Str {
  :forward  => "START"
  :backward => "END"
}

table motion(direction: Direction) -> Str {
  :forward  => "goes to"
  :backward => "came from"
}
