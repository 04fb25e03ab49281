import ./sketches { route, scene_of }

const short_way = "A1 C1 C3 E3 E5"
const long_way = "A1 C1 C3 E3 E1 G1 G3 E3 E5"

test "a scene with one explanation is a puzzle" {
  expect Puzzle.verify(scene_of(7, short_way, standing: "E1 A3"), route(short_way)) is not none
}

test "a scene with two explanations isn't" {
  ambiguous = scene_of(7, short_way, standing: "A3")
  expect ambiguous.is_explained_by(route(short_way))
  expect ambiguous.is_explained_by(route(long_way))
  expect Puzzle.verify(ambiguous, route(each(short_way, long_way))) is none
}

test "nor is a scene with the wrong answer" {
  expect Puzzle.verify(scene_of(7, short_way, standing: "E1 A3"), route(long_way)) is none
}
