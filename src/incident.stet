// A puzzle with a thing in each clue's square, ready to be drawn and reported on.
import random { Rng }
import ./artwork { Lean }
import ./furniture { Thing }
import ./generator { Grade, is_graded_truly, narrowest_escape_first }
import ./puzzle { Puzzle }
import ./scene { Clue, Fate }
import ./sofa { Square, Swing }

pub data Exhibit { thing: Thing, square: Square, fate: Fate, lean: Lean }

// `cake` is the wedding cake's square, which is a clue too for a solver who knows about it.
pub data Incident {
  grade: Grade,
  number: Int,
  puzzle: Puzzle,
  cake: Square,
  exhibits: List<Exhibit>,
} where puzzle.answer.any(swing => swing.just_misses(cake))

// The same grade and number always give the same incident.
pub fn Incident.new(grade: Grade, number: Int) -> Incident {
  claim is_in_reading_order(result.exhibits)

  // The maps are drawn from the exhibits, so they have to be the clues that the proofs are about.
  claim every clue: Clue {
    result.puzzle.scene.clues.has(clue) == shows(result.exhibits, clue.square, clue.fate)
  }

  // There's one cake, and it's drawn in the square that the grade counts on.
  claim has_cake(result.exhibits)
  claim has_cake_only_on(result.exhibits, result.cake)

  // The grade is the look-ahead that I need, whether or not I know that a swing just missed the
  // cake.
  claim is_graded_truly(result.grade, result.puzzle, result.cake, [])

  var rng = random.stream(number, Int(grade))
  puzzle = generator.generate(grade, edit rng)
  standing = narrowest_escape_first(puzzle)
  exhibits = furnish(puzzle.scene.squares(:fallen), standing, edit rng)
  Incident { grade, number, puzzle, cake: standing[0], exhibits }
}

// The melon stall and the policeman always fall, and the wedding cake gets the first standing
// square. All else is left to chance, so that it says nothing about the route. No thing appears
// twice, so the report can speak of each by name.
fn furnish(take fallen: List<Square>, standing: List<Square>, edit rng: Rng) -> List<Exhibit> {
  claim is_in_reading_order(result)
  claim every square: Square { shows(result, square, :fallen) == (old fallen).has(square) }
  claim every square: Square { shows(result, square, :standing) == standing.has(square) }
  claim has_cake_only_on(result, standing.first())
  claim standing.is_empty() or has_cake(result)

  rng.shuffle(edit fallen)
  var extras = Thing.all.filter(thing => thing is not :melon_stall | :policeman | :wedding_cake)
  rng.shuffle(edit extras)

  var exhibits = List<Exhibit>()
  for done, fate in Fate.all {
    invariant every at: Square {
      shows(exhibits, at, :fallen) == (done > 0 and fallen.has(at))
        and shows(exhibits, at, :standing) == (done > 1 and standing.has(at))
    }

    invariant not extras.has(:wedding_cake) and has_cake_only_on(exhibits, standing.first())
    invariant if done > 1 and not standing.is_empty() { has_cake(exhibits) }

    squares = if fate == :fallen { fallen } else { standing }
    regulars: List<Thing> = if fate == :fallen {
      [:melon_stall, :policeman]
    } else {
      [:wedding_cake]
    }

    spec earlier = exhibits
    for i, square in squares {
      invariant every at: Square, shown: Fate {
        shows(exhibits, at, shown)
          == (shows(earlier, at, shown) or (shown == fate and squares[..i].has(at)))
      }

      invariant if fate == :standing and i > 0 { has_cake(exhibits) }

      thing = regulars.get(i) else extras.pop() else panic("there are more things than clues")
      exhibits.push(Exhibit {
        thing,
        square,
        fate,
        lean: if rng.chance(0.5) { :left } else { :right },
      })
    }
  }

  // In reading order, so that not even the order of the SVG's elements gives the route away.
  exhibits.sorted_by(exhibit => exhibit.square.reading_order())
}

spec fn shows(exhibits: [Exhibit], square: Square, fate: Fate) -> Bool {
  any exhibit in exhibits { exhibit.square == square and exhibit.fate == fate }
}

spec fn has_cake(exhibits: [Exhibit]) -> Bool {
  any exhibit in exhibits { exhibit.thing == :wedding_cake }
}

spec fn has_cake_only_on(exhibits: [Exhibit], square: Square?) -> Bool {
  every exhibit in exhibits { exhibit.thing != :wedding_cake or square == exhibit.square }
}

spec fn is_in_reading_order(exhibits: [Exhibit]) -> Bool {
  every i in 1..exhibits.size {
    (a, b) = (exhibits[i - 1].square, exhibits[i].square)
    a.y < b.y or (a.y == b.y and a.x <= b.x)
  }
}

// A swing's number counts from 1.
pub data Casualty { exhibit: Exhibit, swing_number: Int }

// What fell, in the order that it fell. A thing only falls the first time that it's hit.
pub fn casualties(exhibits: [Exhibit], route: [Swing]) -> List<Casualty> {
  claim every casualty in result { is_first_hit(casualty, route) }
  claim every i in 1..result.size { result[i - 1].swing_number <= result[i].swing_number }
  claim every exhibit: Exhibit {
    result.count(casualty => casualty.exhibit == exhibit)
      == if route.any(swing => swing.sweeps(exhibit.square)) {
        exhibits.count_of(exhibit)
      } else {
        0
      }
  }

  var found = List<Casualty>()
  for at, exhibit in exhibits {
    invariant every casualty in found { is_first_hit(casualty, route) }
    invariant every other: Exhibit {
      found.count(casualty => casualty.exhibit == other)
        == if route.any(swing => swing.sweeps(other.square)) {
          exhibits[..at].count_of(other)
        } else {
          0
        }
    }

    if route.find_where(swing => swing.sweeps(exhibit.square)) is some(i) {
      found.push(Casualty { exhibit, swing_number: i + 1 })
    }
  }

  // Sorting is stable, so the second sort keeps the first one's order within each swing.
  found
    .sorted_by(
      casualty => order_in_sweep(route[casualty.swing_number - 1], casualty.exhibit.square)
    )
    .sorted_by(casualty => casualty.swing_number)
}

spec fn is_first_hit(casualty: Casualty, route: [Swing]) -> Bool {
  1 <= casualty.swing_number <= route.size and every i in 0..casualty.swing_number {
    route[i].sweeps(casualty.exhibit.square) == (i + 1 == casualty.swing_number)
  }
}

// The sofa reaches the squares in order of their angle from where it lay. Of two at the same angle,
// its edge gets to the nearer one first.
fn order_in_sweep(swing: Swing, square: Square) -> (F64, Int) {
  across = (square.x - swing.anchor.x).abs()
  down = (square.y - swing.anchor.y).abs()
  (along, out) = if swing.from.y == swing.anchor.y { (across, down) } else { (down, across) }
  (F64(out).atan2(F64(along)), along + out)
}
