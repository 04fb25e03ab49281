import random
import ./plain_reasoning
import ./reasoning { infer }
import ./sketches

fn generated(grade: Grade, seed: Int) -> Puzzle {
  var rng = random.new(seed)
  generate(grade, edit rng)
}

test "reasoning finds the answer at the grade's look-ahead, and not at a shorter one" {
  grade = each(Grade.all)
  puzzle = generated(grade, each(1..4))
  expect deduce(puzzle.scene, grade.look_ahead)?.route == puzzle.answer
  expect deduce(puzzle.scene, grade.look_ahead - 1) is none
}

test "each clue has a square of its own, clear of the start and the finish" (seed: u32) {
  scene = generated(:easy, seed).scene
  squares = scene.clues.map(clue => clue.square)
  expect Set.of(squares).size == squares.size
  for square in squares {
    expect square.x < scene.size and square.y < scene.size
    expect not scene.start.covers(square) and not scene.finish.covers(square)
  }
}

test "a seed always gives the same puzzle, and another seed gives another" {
  expect generated(:easy, 7).scene == generated(:easy, 7).scene
  expect generated(:easy, 7).scene != generated(:easy, 8).scene
}

test "scattering takes the far corners before their neighbors" {
  squares = "A1 B1 I9 H9 A9 E5".words().map(name => sketches.square(name))
  expect most_scattered_first(squares).map(square => square.name()).join(" ") == "A1 I9 A9 E5 B1 H9"
}

test "a trip has to get around the map" {
  diagonal = sketches.route("A1 C1 C3 E3 E5 G5 G7")
  expect tours_the_map(diagonal, 5) and not tours_the_map(diagonal, 9)
}

test "a plain model of reasoning needs exactly the grade's look-ahead too" {
  set_time_limit(120s)
  grade = each(Grade.all)
  scene = generated(grade, each(1..4)).scene
  expect plain_reasoning.is_solvable(scene, grade.look_ahead)
  expect not plain_reasoning.is_solvable(scene, grade.look_ahead - 1)
}

test "each grade's puzzles have all of README.md's lengths and no others, and none is a maze" {
  set_time_limit(120s)
  (grade, shortest) =
    each((Grade.easy, 12), (Grade.medium, 18), (Grade.hard, 24), (Grade.fiendish, 28))
  var lengths = Set<Int>()
  for seed in 0..if grade == :easy { 60 } else { 16 } {
    puzzle = generated(grade, seed)
    lengths.add(puzzle.answer.size - shortest)
    expect Puzzle.verify(puzzle.scene.without_casualties(), puzzle.answer) is none
    expect Set.of(puzzle.scene.clues.map(clue => clue.square)).size == puzzle.scene.clues.size
  }

  expect lengths.keys().sorted() == [0, 1, 2, 3, 4]
}

test "a puzzle that its standing things settle is only a maze" {
  trip = "A1 C1 C3 E3 E5"
  route = sketches.route(trip)
  expect not casualties_matter(sketches.scene_of(7, trip, fallen: "D4", standing: "E1 A3"), route)
  expect casualties_matter(sketches.scene_of(7, trip, fallen: "D4", standing: "A3"), route)
}

test "from any right swings, a plain model takes the same step within the grade's look-ahead" {
  set_time_limit(120s)
  grade = each(Grade.all)
  puzzle = generated(grade, each(1, 2))
  for workings in sketches.all_workings(puzzle.answer) {
    inference = infer(puzzle.scene, workings, grade.look_ahead) else panic("there's a step")
    expect inference == plain_reasoning.next_step(puzzle.scene, workings, grade.look_ahead)
  }
}
