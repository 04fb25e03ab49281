import math { pi }

fn at(x: Coordinate, y: Coordinate) -> Square { Square { x, y } }

const eastward = Sofa { swinger: at(4, 2), anchor: at(2, 2) }

expect at(0, 0).name() == "A1"
expect at(12, 9).name() == "M10"

test "a rider swings either way, and then it's the other's turn" {
  expect eastward.swings(5).map(swing => swing.after())
    == [Sofa { swinger: at(2, 2), anchor: at(2, 4) }, Sofa { swinger: at(2, 2), anchor: at(2, 0) }]
}

test "nobody swings off the map" {
  expect Sofa { swinger: at(0, 0), anchor: at(2, 0) }.swings(5).map(swing => swing.to) == [at(2, 2)]
  expect Sofa { swinger: at(4, 2), anchor: at(4, 4) }.swings(5).map(swing => swing.to) == [at(2, 4)]
}

test "a sofa is in the same position either way round" {
  expect eastward.lies_like(eastward.reversed())
  expect not eastward.lies_like(Sofa { swinger: at(2, 4), anchor: at(2, 2) })
}

// Turns a real line about the anchor a degree at a time, and notes each square that it enters.
fn squares_passed_over(start_degrees: Int, direction: Int) -> Set<Square> {
  var passed = Set<Square>()
  for degrees in 0..=90 {
    angle = F64(start_degrees + direction * degrees) * pi / 180.0
    for step in 0..=40 {
      reach = F64(step) / 20.0
      x = (2.0 + reach * angle.cos()).round().to_int(0, 4) else panic("out of reach")
      y = (2.0 + reach * angle.sin()).round().to_int(0, 4) else panic("out of reach")
      passed.add(at(x, y))
    }
  }

  passed
}

test "a swing sweeps exactly the squares that a real sofa passes over" {
  (swinger, degrees) = each((at(4, 2), 0), (at(2, 4), 90), (at(0, 2), 180), (at(2, 0), 270))
  (turn, direction) = each((Turn.clockwise, 1), (Turn.counterclockwise, -1))
  swing = Sofa { swinger, anchor: at(2, 2) }.swing(turn, 5) else panic("there's room")
  swept = all_squares(7).filter(square => swing.sweeps(square))
  expect Set.of(swept) == squares_passed_over(degrees, direction)
  expect swept.size == 8
}
