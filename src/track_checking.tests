// What a map has to show of its swings, on the answer page or as a head start.
import ./map_reading { areas, arrowheads, bounds_of, distance, lettering, maps_on }
import ./press { Ink, Page }
import ./sofa { Swing }

// The riders take turns, and pink goes first.
pub fn ink_of_swing(index: Int) -> Ink {
  if index % 2 == 0 { :pink } else { :blue }
}

// Expects a track for each swing, in its rider's ink, and no other track.
pub fn expect_tracks(page: Page, swings: [Swing]) {
  map = maps_on(page)[0]
  for ink in Ink.all {
    var expected = List<(Text, Text)>()
    for i, swing in swings {
      if ink_of_swing(i) == ink { expected.push((swing.from.name(), swing.to.name())) }
    }

    expect map.tracks(page, ink).map(track => (map.name_at(track.from), map.name_at(track.to)))
      == expected
  }
}

// Expects those tracks to go around the other rider, each with its number and an arrow the right
// way. The map has to be one without things.
pub fn expect_numbered_tracks_with_arrows(page: Page, swings: [Swing]) {
  expect_tracks(page, swings)
  map = maps_on(page)[0]
  numbers = lettering(page).filter(word => map.holds(word.at) and word.text.to_int() is not none)
  expect numbers.size == swings.size
  expect Ink.all.sum(ink => arrowheads(page, ink).count(arrow => map.holds(arrow.tip)))
    == swings.size

  for i, swing in swings {
    ink = ink_of_swing(i)
    track = map.tracks(page, ink)[i / 2]
    anchor = map.find(swing.anchor.name())
    expect (distance(track.middle, anchor) - 2.0 * map.pitch()).abs() < 0.1
    expect arrowheads(page, ink).count(arrowhead => arrowhead.follows(track, anchor)) == 1

    // The number is white, on a disc of the rider's ink, and is the only one on its track.
    number = numbers[i]
    expect number.text == "{i + 1}" and number.ink == ink and number.is_white
    expect numbers.filter(word => distance(word.at, track.middle) < 1.0) == [number]
    expect areas(page, ink, "MCCCCZ").any(disc => {
      distance(bounds_of(disc).center(), number.at) < 0.5 and bounds_of(disc).extent().x > 4.0
    })
  }
}
