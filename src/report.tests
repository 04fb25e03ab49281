import random

test "the report names each casualty once, in order, with the rider who was swinging" (
  number: u32,
) {
  incident = Incident(:easy, number)
  var rng = random.new(number)
  report = Report.on(incident, edit rng)

  // Replay the trip, knocking things over as it goes.
  var upright = copy incident.exhibits, next = 0
  for i, swing in incident.puzzle.answer {
    hit = upright.filter(exhibit => swing.sweeps(exhibit.square))
    upright.retain(exhibit => not swing.sweeps(exhibit.square))
    for entry in report.entries[next..next + hit.size] {
      expect entry.swing_number == i + 1
      expect entry.rider == if i % 2 == 0 { Rider.pinkerton } else { Rider.bluett }
    }

    for exhibit in hit {
      expect report.entries[next..next + hit.size].any(entry => {
        entry.square == exhibit.square.name() and entry.account.starts_with(exhibit.thing.title)
      })
    }

    next += hit.size
  }

  expect next == report.entries.size
  expect report.summary.contains("in {incident.puzzle.answer.size} swings")
  cake = upright.first_where(exhibit => exhibit.thing == :wedding_cake) else panic("it's standing")
  expect report.findings.starts_with("The wedding cake at {cake.square.name()} ")
}

test "every account fits on its line" {
  thing = each(Thing.all)
  for indignity in indignities(thing) { expect "{thing.title}. {indignity}".char_count() <= 80 }
}
