// Invents puzzles. It wanders a sofa through the streets, starts with a clue in every square, and
// takes clues away for as long as the grade's look-ahead is still enough to find the route.
import random { Rng }
import ./puzzle { Puzzle, has_another_route }
import ./reasoning { Deduction, deduce }
import ./scene { Clue, Fate, Scene, fate_of, obeys_the_rules }
import ./sofa { Coordinate, MapSize, Sofa, Square, Swing, all_squares }

// The look-ahead is what defines a grade. The last three columns are minimums.
pub table Grade | look_ahead: Int | size: MapSize | swings: Int | casualties: Int | survivors: Int {
  easy          | 2               | 9             | 12          | 7               | 5
  medium        | 4               | 11            | 18          | 9               | 7
  hard          | 6               | 13            | 24          | 11              | 8
  fiendish      | 8               | 13            | 28          | 12              | 8
}

// These keep the map readable, and the accident report on one page.
pub const most_casualties = 14
pub const most_clues = 24

// What a grade promises. After any `opening` swings that are drawn already, reasoning finds the
// answer, and its hardest step takes exactly the grade's look-ahead. That's so whether or not the
// solver knows that a swing just missed the cake.
pub spec fn is_graded_truly(grade: Grade, puzzle: Puzzle, cake: Square, opening: [Swing]) -> Bool {
  promised = Deduction { route: puzzle.answer, look_ahead: grade.look_ahead }
  deduce(puzzle.scene, grade.look_ahead, none, opening) == promised
    and deduce(puzzle.scene, grade.look_ahead, cake, opening) == promised
}

// The check behind that promise, for one solver, who may know of the cake's near miss.
pub fn needs_grades_look(
  grade: Grade,
  scene: Scene,
  near_miss: Square? = none,
  opening: [Swing] = [],
) -> Bool {
  deduce(scene, grade.look_ahead, near_miss, opening)?.look_ahead == grade.look_ahead
}

pub fn generate(grade: Grade, edit rng: Rng) -> Puzzle {
  // There's a place for the cake that a swing just missed, and the grade is true with it there.
  claim narrowest_escape_first(result).first() is some(cake)
    and result.answer.any(swing => swing.just_misses(cake))
    and is_graded_truly(grade, result, cake, [])

  claim is_as_advertised(grade, result.scene.size, result.answer.size)
  claim starts_at_the_edge(result.scene.start, result.scene.size)
  claim has_room_for_each_clue(result.scene)
  claim ends_apart(result.scene.start, result.scene.finish)
  claim result.scene.clues.size <= 24 and result.scene.squares(:fallen).size <= 14

  // The sheet says who swung last by which way round the finish is, which the rules leave open.
  claim result.scene.finish == result.answer[result.answer.size - 1].after()

  // The standing things alone never settle the route.
  claim has_another_route(result.scene.without_casualties(), result.answer)

  loop {
    route = wander(grade, edit rng) else continue
    scene = choose_clues(grade, route, edit rng) else continue
    if not needs_grades_look(grade, scene) { continue }
    if not fits_the_page(scene) or not casualties_matter(scene, route) { continue }
    puzzle = Puzzle.verify(scene, route) else panic("reasoning only finds a route that's unique")
    cake = cake_square(puzzle) else continue
    if needs_grades_look(grade, scene, near_miss: cake) { return puzzle }
  }
}

// README.md's table. It's written out again so that a slip in Grade's can't change it too.
spec fn is_as_advertised(grade: Grade, size: Int, swings: Int) -> Bool {
  match grade {
    :easy => grade.look_ahead == 2 and size == 9 and 12 <= swings <= 16
    :medium => grade.look_ahead == 4 and size == 11 and 18 <= swings <= 22
    :hard => grade.look_ahead == 6 and size == 13 and 24 <= swings <= 28
    :fiendish => grade.look_ahead == 8 and size == 13 and 28 <= swings <= 32
  }
}

spec fn starts_at_the_edge(start: Sofa, size: MapSize) -> Bool {
  (a, b) = (start.swinger, start.anchor)
  start.is_on_a_street(size)
    and ((a.x == b.x and (a.x == 0 or a.x == size - 1))
      or (a.y == b.y and (a.y == 0 or a.y == size - 1)))
}

spec fn ends_apart(start: Sofa, finish: Sofa) -> Bool {
  not start.covers(finish.swinger) and not start.covers(finish.anchor)
}

spec fn has_room_for_each_clue(scene: Scene) -> Bool {
  every clue in scene.clues {
    clue.square.x < scene.size
      and clue.square.y < scene.size
      and not scene.start.covers(clue.square)
      and not scene.finish.covers(clue.square)
  }
}

fn fits_the_page(scene: Scene) -> Bool {
  scene.clues.size <= most_clues and scene.squares(:fallen).size <= most_casualties
}

// The wedding cake needs somewhere to be miraculously intact.
fn cake_square(puzzle: Puzzle) -> Square? {
  square = try narrowest_escape_first(puzzle).first()
  if puzzle.answer.any(swing => swing.just_misses(square)) { square } else { none }
}

// The standing squares, from the one that most swings just missed. The wedding cake goes on the
// first. This order is all that the furniture gets from the answer.
pub fn narrowest_escape_first(puzzle: Puzzle) -> List<Square> {
  claim every square: Square {
    result.has(square) == puzzle.scene.clues.has(Clue { square, fate: :standing })
  }

  puzzle.scene.squares(:standing)
    .sorted_by(square => -puzzle.answer.count(swing => swing.just_misses(square)))
}

// If the survivors alone gave the route away, the puzzle would only be a maze.
fn casualties_matter(scene: Scene, route: [Swing]) -> Bool {
  claim if result and obeys_the_rules(scene, route) {
    has_another_route(scene.without_casualties(), route)
  }

  Puzzle.verify(scene.without_casualties(), route) is none
}

// A random trip. Returns none if the sofa boxes itself in, ends up touching where it began, or
// keeps to one part of town.
fn wander(grade: Grade, edit rng: Rng) -> List<Swing>? {
  claim if result is some(route) {
    grade.swings <= route.size <= grade.swings + 4
      and starts_at_the_edge(route[0].before(), grade.size)
      and ends_apart(route[0].before(), route[route.size - 1].after())
  }

  start = random_start(grade.size, edit rng)
  var route = List<Swing>(), visited: List<Sofa> = [start], sofa = start
  for count in 0..grade.swings + rng.below(5) {
    invariant if count == 0 {
      sofa == start
    } else {
      route[0].before() == start and route[count - 1].after() == sofa
    }

    open = sofa.swings(grade.size)
      .filter(swing => not visited.any(earlier => earlier.lies_like(swing.after())))

    // Circling a block uses up swings without getting anywhere, so favor fresh ground.
    weights =
      open.map(swing => if visited.any(earlier => earlier.covers(swing.to)) { 1.0 } else { 3.0 })
    swing = open[try rng.weighted(weights)]
    sofa = swing.after()
    route.push(swing)
    visited.push(sofa)
  }

  if start.covers(sofa.swinger) or start.covers(sofa.anchor) { return none }
  if not tours_the_map(route, grade.size) { return none }
  route
}

// Whether the trip goes from one side of the map to the other, both across and down, give or take
// one block.
fn tours_the_map(route: [Swing], size: MapSize) -> Bool {
  spread(route.map(swing => swing.to.x)) + spread(route.map(swing => swing.to.y))
    >= 2 * (size - 1) - 2
}

fn spread(coordinates: [Coordinate]) -> Int {
  sorted = coordinates.sorted()
  sorted[sorted.size - 1] - sorted[0]
}

// The sofa starts on one of the streets at the edge of the map.
fn random_start(size: MapSize, edit rng: Rng) -> Sofa {
  along = 2 * rng.below(size / 2)
  edge = if rng.chance(0.5) { 0 } else { size - 1 }
  sofa = if rng.chance(0.5) {
    Sofa { swinger: Square { x: along, y: edge }, anchor: Square { x: along + 2, y: edge } }
  } else {
    Sofa { swinger: Square { x: edge, y: along }, anchor: Square { x: edge, y: along + 2 } }
  }

  if rng.chance(0.5) { sofa } else { sofa.reversed() }
}

// Returns none if even a clue in every square wouldn't be enough.
fn choose_clues(grade: Grade, route: [Swing], edit rng: Rng) -> Scene? {
  claim if result is some(scene) {
    scene.size == grade.size
      and scene.start == route[0].before()
      and scene.finish == route[route.size - 1].after()
      and has_room_for_each_clue(scene)
  }

  start = route[0].before()
  finish = route[route.size - 1].after()
  var squares =
    all_squares(grade.size).filter(square => not start.covers(square) and not finish.covers(square))
  rng.shuffle(edit squares)
  prove every square in squares {
    square.x < grade.size
      and square.y < grade.size
      and not start.covers(square)
      and not finish.covers(square)
  }

  clues = clues_for(:fallen, squares, route) + clues_for(:standing, squares, route)

  var scene = Scene { size: grade.size, start, finish, clues }
  _ = try deduce(scene, grade.look_ahead)

  // Survivors go first, which leaves more of the work to the casualties.
  thin_out(edit scene, :standing, grade.survivors, grade)
  thin_out(edit scene, :fallen, grade.casualties, grade)
  scene
}

// A clue for each of the squares that the route leaves with this fate.
fn clues_for(fate: Fate, squares: [Square], route: [Swing]) -> List<Clue> {
  claim every clue in result { squares.has(clue.square) }

  most_scattered_first(squares.filter(square => fate_of(square, route) == fate))
    .map(square => Clue { square, fate })
}

// Orders the squares so that each is as far as can be from those before it.
fn most_scattered_first(squares: [Square]) -> List<Square> {
  claim every square in result { squares.has(square) }

  var ordered = List<Square>(), waiting = squares.map(square => (square, Int.max_value()))
  while waiting.find_max_by(((_, gap)) => gap) is some(i) {
    invariant every entry in waiting { squares.has(entry.0) }

    (next, _) = waiting.remove(i)
    ordered.push(next)
    for edit other in waiting {
      other.1 = min(other.1, (other.0.x - next.x).pow(2) + (other.0.y - next.y).pow(2))
    }
  }

  ordered
}

// Removes the clues of one kind that aren't needed, but stops when only `keep` are left. It starts
// from the end of the list, so the clues that are left don't huddle together.
fn thin_out(edit scene: Scene, fate: Fate, keep: Int, grade: Grade) {
  claim if has_room_for_each_clue(old scene) { has_room_for_each_clue(scene) }

  for i in reverse 0..scene.clues.size {
    if scene.clues[i].fate != fate { continue }
    if scene.squares(fate).size <= keep { return }
    clue = scene.clues.remove(i)
    if deduce(scene, grade.look_ahead) is none { scene.clues.insert(i, clue) }
  }
}
