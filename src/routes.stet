// The terms and lemmas for proving that every route which obeys the rules is one of the solver's
// ways.
part of reasoning

// Whether the sofa could have come from the start, going by who is on which crossing.
spec fn is_in_step(sofa: Sofa, scene: Scene) -> Bool {
  sofa.is_on_a_street(scene.size) and phase(sofa) == phase(scene.start)
}

// Each swing changes both the sofa's heading and whose turn it is, and so leaves this as it was.
spec fn phase(sofa: Sofa) -> Bool {
  (sofa.swinger.y == sofa.anchor.y) == ((sofa.swinger.x + sofa.swinger.y) % 4 == 0)
}

// This is why the solver can number a position by its middle square alone.
proof fn place_fixes_sofa(scene: Scene, a: Sofa, b: Sofa) {
  require is_in_step(a, scene) and is_in_step(b, scene)
  require place_of(a, scene) == place_of(b, scene)
  claim a == b
}

spec fn has_swings_from(swings: [Swing], sofa: Sofa, scene: Scene) -> Bool {
  opaque
  every swing: Swing {
    if swing.before() == sofa and swing.is_quarter_circle_on(scene.size) { swings.has(swing) }
  }
}

// Whether the list has the swings from the start, and from wherever one of its own swings leads.
spec fn has_every_swing(swings: [Swing], scene: Scene) -> Bool {
  has_swings_from(swings, scene.start, scene)
    and every swing in swings { has_swings_from(swings, swing.after(), scene) }
}

spec fn is_marked(is_seen: [Bool], sofa: Sofa, scene: Scene) -> Bool {
  is_seen.get(place_of(sofa, scene)) == true
}

// What holds partway through the search for every swing.
spec fn is_explored(scene: Scene, is_seen: [Bool], swings: [Swing], waiting: [Sofa]) -> Bool {
  (every sofa in waiting { is_in_step(sofa, scene) })
    and (every sofa: Sofa {
      if is_in_step(sofa, scene) and is_marked(is_seen, sofa, scene) {
        has_swings_from(swings, sofa, scene)
      }
    })
    and (waiting.has(scene.start) or has_swings_from(swings, scene.start, scene))
    and every swing in swings {
      waiting.has(swing.after()) or has_swings_from(swings, swing.after(), scene)
    }
}

// One round of that search, which takes a sofa off the end of the waiting list.
proof fn exploring(
  scene: Scene,
  is_seen: [Bool],
  swings: [Swing],
  waiting: [Sofa],
  sofa: Sofa,
  onward: [Swing],
) {
  require is_explored(scene, is_seen, swings, waiting + [sofa])
  require place_of(sofa, scene) < is_seen.size
  require every swing: Swing {
    onward.has(swing) == (swing.before() == sofa and swing.is_quarter_circle_on(scene.size))
  }

  claim is_explored(
    scene,
    is_seen.with_item_at(place_of(sofa, scene), true),
    swings + onward,
    waiting + onward.map(swing => swing.after()),
  )

  prove is_in_step(sofa, scene) by { prove (waiting + [sofa])[waiting.size] == sofa }

  prove every swing in onward { is_in_step(swing.after(), scene) }

  prove every other: Sofa {
    if is_in_step(other, scene) and place_of(other, scene) == place_of(sofa, scene) {
      other == sofa
    }
  }
}

spec fn spares(swing: Swing, standing: [Square]) -> Bool {
  every square in standing { not swing.sweeps(square) }
}

spec fn explains_all(route: [Swing], victims: [Victim]) -> Bool {
  every victim in victims {
    any swing in route { victim.is_explained_by(swing) }
  }
}

spec fn Move.stands_for(self, swing: Swing, scene: Scene, to_explain: [Victim]) -> Bool {
  @swing == swing
    and @before == place_of(swing.before(), scene)
    and @after == place_of(swing.after(), scene)
    and every victim in 0..to_explain.size {
      if to_explain[victim].is_explained_by(swing) { @victims.has(victim) }
    }
}

spec fn squares_of(scene: Scene, fate: Fate) -> [Square] {
  scene.clues.filter(clue => clue.fate == fate).map(clue => clue.square)
}

spec fn Streets.has_move_for(self, swing: Swing, scene: Scene) -> Bool {
  any move in @moves { move.stands_for(swing, scene, @victims) }
}

// Whether the streets have a move for each swing of each route that obeys the rules.
spec fn Streets.has_every_move(self, scene: Scene) -> Bool {
  opaque
  every route: List<Swing> {
    if obeys_the_rules(scene, route) {
      every swing in route { @has_move_for(swing, scene) }
    }
  }
}

proof fn trip_keeps_step(scene: Scene, route: List<Swing>, count: Size) {
  require scene.start.is_on_a_street(scene.size)
    and is_possible_trip(scene, route)
    and count <= route.size
  claim is_in_step(scene.sofa_after(route, count), scene)

  if count > 0 { trip_keeps_step(scene, route, count - 1) }
}

proof fn trip_is_listed(scene: Scene, swings: [Swing], route: List<Swing>, k: Size) {
  require has_every_swing(swings, scene) and is_possible_trip(scene, route) and k < route.size
  claim swings.has(route[k])

  if k > 0 { trip_is_listed(scene, swings, route, k - 1) }
}

proof fn no_move_is_missing(scene: Scene, streets: Streets, swings: [Swing]) {
  require has_every_swing(swings, scene)
  require every swing in swings {
    if spares(swing, squares_of(scene, :standing)) { streets.has_move_for(swing, scene) }
  }

  claim streets.has_every_move(scene)

  prove every route: List<Swing> {
    if obeys_the_rules(scene, route) {
      every swing in route { streets.has_move_for(swing, scene) }
    }
  } by {
    prove every k in 0..route.size { streets.has_move_for(route[k], scene) } by {
      trip_is_listed(scene, swings, route, k)
    }
  }
}

// Whether the way is the route, move for swing.
spec fn Streets.spells(self, scene: Scene, way: [Size], route: [Swing]) -> Bool {
  way.size == route.size and every k in 0..way.size {
    way[k] < @moves.size and @moves[way[k]].stands_for(route[k], scene, @victims)
  }
}

spec fn Streets.way_of(self, scene: Scene, route: [Swing]) -> [Size] {
  route.map(swing => @moves.find_where(move => move.stands_for(swing, scene, @victims)) else 0)
}

spec fn Pencil.is_blank(self, scene: Scene, streets: Streets) -> Bool {
  @head == place_of(scene.start, scene)
    and @tail == place_of(scene.finish, scene)
    and @is_used.size == streets.leaving.size
    and (every place in 0..@is_used.size {
      if @is_used[place] { place == @head or place == @tail }
    })
    and @hit_counts.size == streets.victims.size
}

// A route never comes back to a position, so its way never comes back to a place.
proof fn places_differ(scene: Scene, route: List<Swing>, earlier: Size, later: Size) {
  require scene.start.is_on_a_street(scene.size) and obeys_the_rules(scene, route)
  require earlier <= later < route.size
  claim place_of(route[earlier].before(), scene) != place_of(route[later].after(), scene)

  trip_keeps_step(scene, route, earlier)
  trip_keeps_step(scene, route, later + 1)
  (a, b) = (route[earlier].before(), route[later].after())
  if place_of(a, scene) == place_of(b, scene) { place_fixes_sofa(scene, a, b) }
}

proof fn route_is_a_way(
  scene: Scene,
  streets: Streets,
  blank: Pencil,
  route: List<Swing>,
  way: [Size],
) {
  require scene.start.is_on_a_street(scene.size) and obeys_the_rules(scene, route)
  require blank.is_blank(scene, streets) and streets.spells(scene, way, route)
  claim streets.is_way(blank.is_used, blank.head, blank.tail, way)

  prove every later in 0..way.size {
    every earlier in 0..=later {
      streets.moves[way[earlier]].before != streets.moves[way[later]].after
    }
  } by {
    places_differ(scene, route, earlier, later)
  }

  if way.size > 0 { prove streets.moves[way[way.size - 1]].after == blank.tail }
}

proof fn route_hits_everything(
  scene: Scene,
  streets: Streets,
  route: List<Swing>,
  way: [Size],
  victim: Size,
) {
  require explains_all(route, streets.victims) and streets.spells(scene, way, route)
  require victim < streets.victims.size
  claim streets.hits(way, victim)
}

// Whether the way begins and ends with the swings that are drawn, and its middle fills the gap.
spec fn Pencil.agrees_with(
  self,
  streets: Streets,
  outward: [Swing],
  homeward: [Swing],
  way: [Size],
) -> Bool {
  opaque
  outward.size + homeward.size <= way.size
    and (every k in 0..outward.size { streets.swing_of(way[k]) == outward[k] })
    and (every k in 0..homeward.size { streets.swing_of(way[way.size - 1 - k]) == homeward[k] })
    and @is_finished_by(streets, way[outward.size..way.size - homeward.size])
}

spec fn Streets.swing_of(self, index: Size) -> Swing? {
  if index < @moves.size { @moves[index].swing } else { none }
}

proof fn forced_move_agrees(
  streets: Streets,
  pencil: Pencil,
  drawn: Pencil,
  outward: [Swing],
  homeward: [Swing],
  index: Size,
  direction: Direction,
) {
  require index < streets.moves.size and drawn.extends(pencil, streets.moves[index], direction)
  require pencil.is_forced(streets, index, direction)
  claim every way: List<Size> {
    if pencil.agrees_with(streets, outward, homeward, way) {
      swing = streets.moves[index].swing
      match direction {
        :forward => drawn.agrees_with(streets, outward + [swing], homeward, way)
        :backward => drawn.agrees_with(streets, outward, homeward + [swing], way)
      }
    }
  }
}

proof fn joined_pencil_is_the_way(
  streets: Streets,
  pencil: Pencil,
  outward: [Swing],
  homeward: [Swing],
  way: [Size],
) {
  require pencil.is_joined() and pencil.agrees_with(streets, outward, homeward, way)
  claim way.size == outward.size + homeward.size
  claim every k in 0..way.size {
    streets.swing_of(way[k]) == (outward + homeward.reversed())[k]
  }
}

// The rest is for starting from swings that are drawn already.

spec fn Streets.is_map_of(self, scene: Scene) -> Bool {
  scene.start.is_on_a_street(scene.size)
    and @has_every_move(scene)
    and @hitting.size == @victims.size
    and every move in @moves { move.stands_for(move.swing, scene, @victims) }
}

// Whether the route obeys the rules, and bears out any near miss that the solver knows of.
spec fn Streets.allows(self, scene: Scene, route: [Swing]) -> Bool {
  obeys_the_rules(scene, route) and explains_all(route, @victims)
}

// Whether the pencil can be finished as each route that's allowed and has these ends.
spec fn Pencil.follows(
  self,
  scene: Scene,
  streets: Streets,
  outward: [Swing],
  homeward: [Swing],
) -> Bool {
  opaque
  every route: List<Swing> {
    if streets.allows(scene, route) and has_ends(route, outward, homeward) {
      @agrees_with(streets, outward, homeward, streets.way_of(scene, route))
    }
  }
}

proof fn way_spells_route(scene: Scene, streets: Streets, route: List<Swing>) {
  require streets.is_map_of(scene) and obeys_the_rules(scene, route)
  claim streets.spells(scene, streets.way_of(scene, route), route)
  claim every k in 0..route.size {
    streets.index_of(route[k]) == streets.way_of(scene, route)[k]
  }

  prove every swing in route { streets.has_move_for(swing, scene) }
}

proof fn blank_follows(scene: Scene, streets: Streets, blank: Pencil) {
  require streets.is_map_of(scene) and blank.is_blank(scene, streets)
  claim blank.follows(scene, streets, [], [])

  prove every route: List<Swing> {
    if streets.allows(scene, route) {
      blank.agrees_with(streets, [], [], streets.way_of(scene, route))
    }
  } by {
    way = streets.way_of(scene, route)
    way_spells_route(scene, streets, route)
    route_is_a_way(scene, streets, blank, route, way)
    prove every victim in 0..blank.hit_counts.size { streets.hits(way, victim) } by {
      route_hits_everything(scene, streets, route, way, victim)
    }
  }
}

proof fn next_move_agrees(
  streets: Streets,
  pencil: Pencil,
  drawn: Pencil,
  outward: [Swing],
  homeward: [Swing],
  index: Size,
  direction: Direction,
  way: [Size],
) {
  require index < streets.moves.size and drawn.extends(pencil, streets.moves[index], direction)
  require pencil.agrees_with(streets, outward, homeward, way)
    and outward.size + homeward.size < way.size
  require index
    == if direction == :forward { way[outward.size] } else { way[way.size - 1 - homeward.size] }
  claim match direction {
    :forward => drawn.agrees_with(streets, outward + [streets.moves[index].swing], homeward, way)
    :backward => drawn.agrees_with(streets, outward, homeward + [streets.moves[index].swing], way)
  }
}

proof fn drawing_follows(
  scene: Scene,
  streets: Streets,
  pencil: Pencil,
  drawn: Pencil,
  outward: [Swing],
  homeward: [Swing],
  swing: Swing,
  direction: Direction,
) {
  require streets.is_map_of(scene) and pencil.follows(scene, streets, outward, homeward)
  require streets.index_of(swing) is some(index)
    and drawn.extends(pencil, streets.moves[index], direction)

  spec more_outward = if direction == :forward { outward + [swing] } else { outward }
  spec more_homeward = if direction == :forward { homeward } else { homeward + [swing] }
  claim drawn.follows(scene, streets, more_outward, more_homeward)

  prove every route: List<Swing> {
    if streets.allows(scene, route) and has_ends(route, more_outward, more_homeward) {
      drawn.agrees_with(streets, more_outward, more_homeward, streets.way_of(scene, route))
    }
  } by {
    way_spells_route(scene, streets, route)
    prove has_ends(route, outward, homeward)
    next_move_agrees(
      streets,
      pencil,
      drawn,
      outward,
      homeward,
      streets.index_of(swing) else 0,
      direction,
      streets.way_of(scene, route),
    )
  }
}

proof fn forced_move_is_next(
  scene: Scene,
  streets: Streets,
  pencil: Pencil,
  outward: [Swing],
  homeward: [Swing],
  index: Size,
  direction: Direction,
) {
  require streets.is_map_of(scene) and pencil.follows(scene, streets, outward, homeward)
  require pencil.is_forced(streets, index, direction)
  claim every route: List<Swing> {
    if streets.allows(scene, route) and has_ends(route, outward, homeward) {
      number = 1 + if direction == :forward { outward.size } else { homeward.size }
      index < streets.moves.size
        and is_swing_number(route, direction, number, streets.moves[index].swing)
    }
  } by {
    way = streets.way_of(scene, route)
    way_spells_route(scene, streets, route)
    prove goes_by(way[outward.size..way.size - homeward.size], index, direction)
  }
}

// Once the ends have met there's no gap left, so a route can only be what's drawn.
proof fn only_route(
  scene: Scene,
  streets: Streets,
  opening: [Swing],
  given: Pencil,
  pencil: Pencil,
  outward: [Swing],
  homeward: [Swing],
) {
  require streets.is_map_of(scene) and given.follows(scene, streets, opening, [])
  require pencil.is_joined()
  require every way: List<Size> {
    if given.agrees_with(streets, opening, [], way) {
      pencil.agrees_with(streets, outward, homeward, way)
    }
  }

  claim every route: List<Swing> {
    if streets.allows(scene, route) and has_ends(route, opening, []) {
      route == outward + homeward.reversed()
    }
  } by {
    way_spells_route(scene, streets, route)
    joined_pencil_is_the_way(streets, pencil, outward, homeward, streets.way_of(scene, route))
  }
}
