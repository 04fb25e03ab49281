import random

fn generated(grade: Grade, seed: Int) -> Puzzle {
  var rng = random.new(seed)
  generate(grade, edit rng)
}

test "reasoning finds the answer at the grade's look-ahead, and not at a shorter one" {
  grade = each(Grade.all)
  puzzle = generated(grade, each(1..4))
  expect deduce(puzzle.scene, grade.look_ahead)?.route == puzzle.answer
  expect deduce(puzzle.scene, grade.look_ahead - 1) is none
}

test "each clue has a square of its own, clear of the start and the finish" (seed: u32) {
  scene = generated(:easy, seed).scene
  squares = scene.clues.map(clue => clue.square)
  expect Set.of(squares).size == squares.size
  for square in squares {
    expect square.x < scene.size and square.y < scene.size
    expect not scene.start.covers(square) and not scene.finish.covers(square)
  }
}

test "a seed always gives the same puzzle, and another seed gives another" {
  expect generated(:easy, 7).scene == generated(:easy, 7).scene
  expect generated(:easy, 7).scene != generated(:easy, 8).scene
}
