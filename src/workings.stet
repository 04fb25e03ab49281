// The swings that a solver has penciled in, from each end of the route.
import ./sofa { MapSize, Sofa, Square, Swing }

// The route is worked forward from START, and backward from END.
pub table Direction | opposite: Direction {
  forward           | :backward
  backward          | :forward
}

// The swings on an empty map that could follow this position, or that could have led to it.
pub fn Direction.swings_from(self, sofa: Sofa, size: MapSize) -> List<Swing> {
  match self {
    :forward => sofa.swings(size)
    :backward => sofa.reversed().swings(size).map(swing => swing.reversed())
  }
}

// Where the sofa has got to, for someone who has followed the swing in this direction.
pub fn Direction.beyond(self, swing: Swing) -> Sofa {
  if self == :forward { swing.after() } else { swing.before() }
}

// A swing is named by the crossing that its rider goes to, or else came from.
pub fn Direction.crossing(self, swing: Swing) -> Square {
  if self == :forward { swing.to } else { swing.from }
}

// Each list begins at its own end, so `homeward` has the last swing first. The swings themselves
// all run forward in time.
pub data Workings { outward: List<Swing> = [], homeward: List<Swing> = [] }

pub fn Workings.swings(self, direction: Direction) -> [Swing] {
  if direction == :forward { @outward } else { @homeward }
}

pub fn Workings.size(self) -> Int { @outward.size + @homeward.size }

pub fn Workings.add(edit self, swing: Swing, direction: Direction) {
  if direction == :forward { @outward.push(swing) } else { @homeward.push(swing) }
}
