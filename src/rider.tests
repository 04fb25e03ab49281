import ./incident { Incident }

test "the riders are told apart by their crossings, and take turns from Pinkerton on" (
  number: u32,
) {
  puzzle = Incident(:easy, number).puzzle
  for i, swing in puzzle.answer {
    swinger: Rider = if i % 2 == 0 { :pinkerton } else { :bluett }
    expect rider_on(swing.from, puzzle.scene.start) == swinger
    expect rider_on(swing.to, puzzle.scene.start) == swinger
    expect rider_on(swing.anchor, puzzle.scene.start) != swinger
  }
}
