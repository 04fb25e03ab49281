// The swings that a solver has penciled in, from each end of the route.
import ./scene { Scene }
import ./sofa { MapSize, Sofa, Square, Swing }

// The route is worked forward from START, and backward from END.
pub table Direction | opposite: Direction {
  forward           | :backward
  backward          | :forward
}

// The swings on an empty map that could follow this position, or that could have led to it.
pub fn Direction.swings_from(self, sofa: Sofa, size: MapSize) -> List<Swing> {
  match self {
    :forward => sofa.swings(size)
    :backward => sofa.reversed().swings(size).map(swing => swing.reversed())
  }
}

// Where the sofa has got to, for someone who has followed the swing in this direction.
pub fn Direction.beyond(self, swing: Swing) -> Sofa {
  if self == :forward { swing.after() } else { swing.before() }
}

// A swing is named by the crossing that its rider goes to, or else came from.
pub fn Direction.crossing(self, swing: Swing) -> Square {
  if self == :forward { swing.to } else { swing.from }
}

// Each list begins at its own end, so `homeward` has the last swing first. The swings themselves
// all run forward in time.
pub data Workings { outward: List<Swing> = [], homeward: List<Swing> = [] }

pub fn Workings.swings(self, direction: Direction) -> [Swing] {
  if direction == :forward { @outward } else { @homeward }
}

// Whether the route has this swing at this count from one end, where the first is 1.
pub spec fn is_swing_number(
  route: [Swing],
  direction: Direction,
  number: Int,
  swing: Swing,
) -> Bool {
  1 <= number <= route.size
    and swing == if direction == :forward { route[number - 1] } else { route[route.size - number] }
}

// Whether the route begins and ends with these swings, and they don't overlap.
pub spec fn has_ends(route: [Swing], outward: [Swing], homeward: [Swing]) -> Bool {
  outward.size + homeward.size <= route.size
    and (every k in 0..outward.size { route[k] == outward[k] })
    and every k in 0..homeward.size { route[route.size - 1 - k] == homeward[k] }
}

// Whether each swing is the route's, counting from its own end. The two lists may overlap.
pub spec fn Workings.are_right(self, route: [Swing]) -> Bool {
  @outward.size <= route.size
    and @homeward.size <= route.size
    and (every k in 0..@outward.size { route[k] == @outward[k] })
    and every k in 0..@homeward.size { route[route.size - 1 - k] == @homeward[k] }
}

pub fn Workings.size(self) -> Int { @outward.size + @homeward.size }

pub fn Workings.add(edit self, swing: Swing, direction: Direction) {
  if direction == :forward { @outward.push(swing) } else { @homeward.push(swing) }
}

// An entry in a list of crossings that the rider whose turn it is couldn't swing to or from.
pub data NotASwing { direction: Direction, number: Int, entry: Text }

// Reads the crossings from each end, such as "C9,C7". The swings needn't be right.
pub fn Workings.read(scene: Scene, from_start: Str, from_end: Str) -> Workings {
  Workings {
    outward: read_swings(from_start, :forward, scene.start, scene.size),
    homeward: read_swings(from_end, :backward, scene.finish, scene.size),
  }
}

fn read_swings(list: Str, direction: Direction, end: Sofa, size: MapSize) -> List<Swing> {
  var swings = List<Swing>(), sofa = end
  if list.is_blank() { return swings }
  for entry in list.split(',') {
    name = entry.trim().upper_ascii()
    choices = direction.swings_from(sofa, size)
    swing = choices.first_where(choice => direction.crossing(choice).name() == name)
      else fail NotASwing { direction, number: swings.size + 1, entry }
    swings.push(swing)
    sofa = direction.beyond(swing)
  }

  swings
}

// `number` counts from 1 at the swing's own end.
pub data Mistake { direction: Direction, number: Int, crossing: Square }

// The first swing from each end that leaves the route or runs past its far end, START's first.
pub fn Workings.mistakes(self, route: [Swing]) -> List<Mistake> {
  claim result.is_empty() == @are_right(route)
  claim every mistake in result {
    swings = @swings(mistake.direction)
    1 <= mistake.number <= swings.size
      and mistake.crossing == mistake.direction.crossing(swings[mistake.number - 1])
      and every k in 0..mistake.number {
        is_swing_number(route, mistake.direction, k + 1, swings[k]) == (k + 1 < mistake.number)
      }
  }

  var found = List<Mistake>()
  if first_mistake(@outward, route, :forward) is some(mistake) { found.push(mistake) }
  if first_mistake(@homeward, route.reversed(), :backward) is some(mistake) { found.push(mistake) }
  found
}

fn first_mistake(penciled: [Swing], right: [Swing], direction: Direction) -> Mistake? {
  claim (result is none)
    == every k in 0..penciled.size { k < right.size and right[k] == penciled[k] }

  for i, swing in penciled {
    if right.get(i) != swing {
      return Mistake { direction, number: i + 1, crossing: direction.crossing(swing) }
    }
  }

  none
}
