// What a puzzle shows, and what it takes for a route to explain it.
import ./sofa { MapSize, Sofa, Square, Swing }

pub type Fate = fallen | standing
pub data Clue { square: Square, fate: Fate }
pub data Scene { size: MapSize, start: Sofa, finish: Sofa, clues: List<Clue> }

pub fn Scene.squares(self, fate: Fate) -> List<Square> {
  claim every square: Square { result.has(square) == @clues.has(Clue { square, fate }) }

  @clues.filter(clue => clue.fate == fate).map(clue => clue.square)
}

// The scene as it would be if everything fallen had been cleared away.
pub fn Scene.without_casualties(self) -> Scene {
  claim result.size == @size and result.start == @start and result.finish == @finish
  claim every clue: Clue {
    result.clues.has(clue) == (@clues.has(clue) and clue.fate != :fallen)
  }

  Scene { ..self, clues: @clues.filter(clue => clue.fate == :standing) }
}

// Where the sofa is after the first `count` swings of a route.
pub fn Scene.sofa_after(self, route: [Swing], count: Int) -> Sofa {
  if 0 < count <= route.size { route[count - 1].after() } else { @start }
}

// The rules as they're printed on the sheet.
pub spec fn obeys_the_rules(scene: Scene, route: [Swing]) -> Bool {
  is_possible_trip(scene, route)
    and never_returns(scene, route)
    and scene.sofa_after(route, route.size).lies_like(scene.finish)
    and every clue in scene.clues {
      (clue.fate == :fallen) == any swing in route { swing.sweeps(clue.square) }
    }
}

pub spec fn is_possible_trip(scene: Scene, route: [Swing]) -> Bool {
  every i in 0..route.size {
    route[i].before() == scene.sofa_after(route, i) and route[i].is_quarter_circle_on(scene.size)
  }
}

pub spec fn never_returns(scene: Scene, route: [Swing]) -> Bool {
  every later in 0..route.size {
    every earlier in 0..=later {
      not route[later].after().lies_like(scene.sofa_after(route, earlier))
    }
  }
}

pub fn Scene.is_explained_by(self, route: [Swing]) -> Bool {
  claim result == obeys_the_rules(self, route)

  for i, swing in route {
    if swing.before() != @sofa_after(route, i) { return false }
    if not swing.is_quarter_circle_on(@size) { return false }
    if @has_been(route, i, swing.after()) { return false }
  }

  @sofa_after(route, route.size).lies_like(@finish)
    and @clues.all(clue => clue.fate == fate_of(clue.square, route))
}

// Whether the sofa was in this position at any time up to the end of the first `count` swings.
pub fn Scene.has_been(self, route: [Swing], count: Size, sofa: Sofa) -> Bool {
  claim result == any earlier in 0..=count { sofa.lies_like(@sofa_after(route, earlier)) }

  for earlier in 0..count + 1 {
    if sofa.lies_like(@sofa_after(route, earlier)) { return true }
  }

  false
}

// What a route does to whatever is in the square.
pub fn fate_of(square: Square, route: [Swing]) -> Fate {
  if route.any(swing => swing.sweeps(square)) { :fallen } else { :standing }
}
