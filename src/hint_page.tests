import ./hints { paper_nudges }
import ./incident { Incident }
import ./map_reading { arrowheads, lettering, maps_on, sightings }
import ./overprinting { illegible, things_of_unclear_fate }
import ./press { Mark }
import ./proofreading { overflowing, wording }
import ./sofa { Sofa, all_squares }

fn page_for(incident: Incident) -> Page {
  hint_page(incident.grade, incident.number, paper_nudges(incident))
}

test "the page teaches, and then lists the nudges that look 2 or more ahead" {
  words = wording(page_for(Incident(:easy, 16)))
  expect words.contains(" EASY Case 16 ")
  for title in ["Work back from END", "A stuck end", "A cut-off casualty", "Find your place"] {
    expect words.contains(title)
  }

  expect words.ends_with(
    "if your swings so far are right. "
      + "From START, swing 3 (Pinkerton): look 2 ahead. Watch A6. "
      + "From START, swing 5 (Pinkerton): look 2 ahead. Watch A1, G3. "
      + "From START, swing 6 (Bluett): look 2 ahead. Watch A6. "
      + "From START, swing 7 (Pinkerton): look 2 ahead. Watch E2. "
      + "From END, swing 3 (Bluett): look 2 ahead. Watch F7."
  )
}

// Anything that hinted at the route, even in white, would differ from one case to the next.
test "two pages differ only in their case numbers and their lists" {
  grade = each(Grade.all)
  expect lessons(page_for(Incident(grade, 1))) == lessons(page_for(Incident(grade, each(2, 3))))
}

// The marks but for the case number, and for each nudge and the rule that comes after it.
fn lessons(page: Page) -> List<Mark> {
  var marks = List<Mark>()
  for i, mark in page.marks {
    if says(mark, "Case ") or says(mark, "From ") { continue }
    if i == 0 or not says(page.marks[i - 1], "From ") { marks.push(mark) }
  }

  marks
}

fn says(mark: Mark, beginning: Str) -> Bool {
  mark.shape is :words(text, _, _) and text.starts_with(beginning)
}

// A trip has at most 32 swings, and a map at most 24 things.
test "the longest list fits the paper, with no line of words on another or on the picture" {
  watch = all_squares(13).last_items(each(0, 24))
  nudge = Nudge { direction: :forward, number: 32, rider: :pinkerton, look_ahead: 8, watch }
  page = hint_page(:fiendish, 999_999_999_999, List.filled(each(1, 32), nudge))
  expect overflowing(page) == []

  frame = maps_on(page)[0].frame
  var above = 0.0
  for mark in page.marks {
    :words(text, at, font) = mark.shape else continue
    if at.x != margin { continue }
    expect at.y - above >= 1.15 * font.size
    expect at.y < frame.low.y
      or at.y > frame.high.y + 8.0
      or at.x + width_of(text, font) < frame.low.x
    above = at.y
  }
}

test "nothing in the picture is covered up" {
  page = page_for(Incident(:easy, 16))
  expect illegible(page) == [] and things_of_unclear_fate(page) == []
}

test "the picture's swing cuts off its casualty on a map of any size, and the other swing hits it" {
  page = page_for(Incident(:easy, 16))
  [map] = maps_on(page) else panic("there's one picture")
  squares = Map.of(lettering(page).filter(word => map.holds(word.at)), word => {
    (word.text, square_of(map.cell_at(word.at)))
  })

  [thing] = sightings(page) else panic("there's one thing")
  [track] = map.tracks(page, :pink) else panic("there's one swing")
  anchor = squares.get("B") else panic("Bluett is there")
  swing = Swing {
    from: square_of(map.cell_at(track.from)),
    anchor,
    to: square_of(map.cell_at(track.to)),
  }

  expect thing.fate == :fallen and squares.get("P") == swing.from
  expect squares.get("SOFA") == swing.before().middle()
  expect arrowheads(page, :pink).any(head => head.follows(track, map.center(anchor.x, anchor.y)))

  casualty = square_of(map.cell_at(thing.at))
  size = each(map.size, 13)
  [one, other] = swing.before().swings(size) else panic("both swings are on the map")
  expect [one, other].has(swing)
  expect not swing.sweeps(casualty) and (one.sweeps(casualty) or other.sweeps(casualty))

  // These are all the positions that can be reached without coming back to the first.
  var reached: List<Sofa> = [swing.before(), swing.after()], next = 1
  while next < reached.size {
    for onward in reached[next].swings(size) {
      expect not onward.sweeps(casualty)
      reached.push_unique(onward.after())
    }

    next += 1
  }
}

fn square_of(cell: (Int, Int)) -> Square { Square { x: cell.0, y: cell.1 } }
