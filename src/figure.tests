test "notation is read as SVG would read it" {
  expect Figure.parse("M1 2 L3 4.5 Q5 6 -7 8 Z").path_data()
    == "M1.00 2.00L3.00 4.50Q5.00 6.00 -7.00 8.00Z"
  expect Figure.parse("R1 2 3 4") == Figure.parse("M1 2 L4 2 L4 6 L1 6 Z")
}

test "an ellipse reaches its radii and no further" {
  expect Bounds.around(Figure.parse("O10 20 3 4").points())
    == Bounds { low: point(7.0, 16.0), high: point(13.0, 24.0) }
}

test "a placement turns clockwise and scales about its origin" {
  placement = Placement {
    origin: point(1.0, 1.0),
    to: point(10.0, 10.0),
    scale: 2.0,
    degrees: 90.0,
  }

  expect Figure.parse("M1 1 L2 1").placed(placement).path_data() == "M10.00 10.00L10.00 12.00"
}
