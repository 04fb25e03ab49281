// The swings that a solver has penciled in, from each end of the route.
import ./sofa { Swing }

// The route is worked forward from START, and backward from END.
pub table Direction | opposite: Direction {
  forward           | :backward
  backward          | :forward
}

// Each list begins at its own end, so `homeward` has the last swing first. The swings themselves
// all run forward in time.
pub data Workings { outward: List<Swing> = [], homeward: List<Swing> = [] }

pub fn Workings.swings(self, direction: Direction) -> [Swing] {
  if direction == :forward { @outward } else { @homeward }
}
