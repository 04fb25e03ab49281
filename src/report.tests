import ./generator { Grade }
import ./sample_pages { report_for }
import ./sketches

test "the report names each casualty once, in order, with the rider who was swinging" (
  number: u32,
) {
  incident = Incident(:easy, number)
  report = report_for(incident)

  // Replay the trip, knocking things over as it goes.
  var upright = copy incident.exhibits, next = 0
  for i, swing in incident.puzzle.answer {
    hit = upright.filter(exhibit => swing.sweeps(exhibit.square))
    upright.retain(exhibit => not swing.sweeps(exhibit.square))
    for entry in report.entries[next..next + hit.size] {
      expect entry.swing_number == i + 1
      expect entry.rider == if i % 2 == 0 { Rider.pinkerton } else { Rider.bluett }
    }

    for exhibit in hit {
      expect report.entries[next..next + hit.size].any(entry => {
        entry.square == exhibit.square.name() and entry.account.starts_with(exhibit.thing.title)
      })
    }

    next += hit.size
  }

  expect next == report.entries.size
  expect report.summary.contains("in {incident.puzzle.answer.size} swings")
  expect upright.map(exhibit => exhibit.square).has(incident.cake)
  expect report.findings.starts_with("The wedding cake at {incident.cake.name()} ")
}

test "every account fits on its line" {
  thing = each(Thing.all)
  for indignity in indignities(thing) { expect "{thing.title}. {indignity}".char_count() <= 80 }
}

// People have these on paper, and may print the answer later.
test "a case keeps its route, its things and its report" {
  (grade, number, stops, things, findings) = each(
    (
      Grade.easy,
      16,
      "A7 A9 C9 C7 E7 E5 C5 C3 A3 A1 C1 C3 E3 E5 G5 G7 I7 I9",
      "A1 gnome E1 traffic_cone E2 sign G3 statue B5 fountain A6 ice_cream G6 lamp_post "
        + "F7 policeman B9 melon_stall E9 mime G9 wedding_cake H9 bench",
      "There is no bell. The customer would like to see it by the other wall.",
    ),
    (
      Grade.medium,
      7,
      "A3 A1 C1 C3 E3 E1 G1 G3 E3 E5 C5 C7 A7 A9 C9 C11 E11 E9 G9 G11 I11",
      "G1 melon_stall K1 hydrant B3 mirror E3 balloons A4 fountain C5 cans G5 wedding_cake E6 mime "
        + "A7 mailbox D8 barber_pole H8 ladder C10 gnome I10 trash_can A11 cactus F11 policeman "
        + "K11 bench",
      "having said \"pivot\" throughout. It does not fit through the door.",
    ),
    (
      Grade.fiendish,
      372,
      "C1 A1 A3 C3 C5 E5 E3 C3 C1 E1 E3 G3 G5 I5 I3 K3 K5 M5 M7 K7 K9 I9 I11 K11 K13 I13 I11 G11 "
        + "G9 E9 E11",
      "D1 traffic_cone G1 wedding_cake M1 mailbox A2 vase G2 cans L3 cactus B4 lamp_post "
        + "D5 policeman D6 goose H6 mirror A7 hydrant J7 clock H8 trash_can M8 statue D9 tuba "
        + "F9 gnome M9 ice_cream H10 sign K11 bench H13 melon_stall",
      "as one of their better ones. The sofa is unmarked.",
    ),
  )

  incident = Incident(grade, number)
  expect incident.puzzle.answer == sketches.route(stops)
  expect incident.exhibits.map(shown => "{shown.square.name()} {shown.thing.name}").join(" ")
    == things
  expect report_for(incident).findings.ends_with(findings)
}
