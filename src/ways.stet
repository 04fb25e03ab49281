// The terms and lemmas for proving that a look never rules out a swing that could be right.
//
// A way is a list of indexes into the streets' moves, in the order that they'd be made. The `can_`
// functions say what's really possible, with no limit on how far ahead that looks.
part of reasoning

// Whether the moves lead from one place to the other, over unused places and with no return.
spec fn Streets.is_way(self, is_used: [Bool], from: Place, to: Place, way: [Size]) -> Bool {
  opaque
  if way.size == 0 { return from == to }
  (every index in way { index < @moves.size })
    and @moves[way[0]].before == from
    and @moves[way[way.size - 1]].after == to
    and (every k in 1..way.size {
      @moves[way[k]].before == @moves[way[k - 1]].after and is_free(is_used, @moves[way[k]].before)
    })
    and every later in 0..way.size {
      every earlier in 0..=later { @moves[way[earlier]].before != @moves[way[later]].after }
    }
}

spec fn is_free(is_used: [Bool], place: Place) -> Bool {
  place < is_used.size and not is_used[place]
}

spec fn Streets.hits(self, way: [Size], victim: Size) -> Bool {
  any index in way { index < @moves.size and @moves[index].victims.has(victim) }
}

spec fn Streets.sets_out_from(self, index: Size, place: Place, direction: Direction) -> Bool {
  index < @moves.size and @moves[index].destination(direction.opposite) == place
}

spec fn Streets.exits(self, place: Place, direction: Direction) -> [Size] {
  lists = if direction == :forward { @leaving } else { @arriving }
  if place < lists.size { lists[place] } else { [] }
}

// The move that someone going in this direction makes first, and the moves that are left then.
spec fn next_move(way: [Size], direction: Direction) -> Size {
  if way.size == 0 { 0 } else if direction == :forward { way[0] } else { way[way.size - 1] }
}

spec fn rest_of(way: [Size], direction: Direction) -> [Size] {
  if way.size == 0 { way } else if direction == :forward { way[1..] } else { way[..way.size - 1] }
}

spec fn goes_by(way: [Size], index: Size, direction: Direction) -> Bool {
  way.size > 0 and next_move(way, direction) == index
}

spec fn Pencil.has_both_ends(self) -> Bool {
  @head < @is_used.size and @tail < @is_used.size and @is_used[@head] and @is_used[@tail]
}

spec fn Pencil.is_open(self, place: Place, direction: Direction) -> Bool {
  place == @tip(direction.opposite) or is_free(@is_used, place)
}

// Whether the move's two places are the only ones that have become used.
spec fn only_marks(move: Move, before: [Bool], after: [Bool]) -> Bool {
  every place in 0..before.size {
    before[place] or is_free(after, place) or place == move.before or place == move.after
  }
}

// Whether this is the earlier pencil with one more move drawn.
spec fn Pencil.extends(self, earlier: Pencil, move: Move, direction: Direction) -> Bool {
  next = move.destination(direction)
  @tip(direction) == next
    and @tip(direction.opposite) == earlier.tip(direction.opposite)
    and next < earlier.is_used.size
    and @is_used == earlier.is_used.with_item_at(next, true)
    and adds_hits(earlier.hit_counts, move.victims, @hit_counts)
}

spec fn adds_hits(before: [Size], victims: [Size], after: [Size]) -> Bool {
  after.size == before.size and every victim in 0..before.size {
    after[victim] == before[victim] + victims.count_of(victim)
  }
}

// Whether the way gets from this place to the penciled end that lies in this direction.
spec fn Pencil.joins(
  self,
  streets: Streets,
  place: Place,
  direction: Direction,
  way: [Size],
) -> Bool {
  match direction {
    :forward => streets.is_way(@is_used, place, @tail, way)
    :backward => streets.is_way(@is_used, @head, place, way)
  }
}

// Whether the way joins the two ends, and hits all that's still unexplained.
spec fn Pencil.is_finished_by(self, streets: Streets, way: [Size]) -> Bool {
  streets.is_way(@is_used, @head, @tail, way)
    and every victim in 0..@hit_counts.size { @hit_counts[victim] > 0 or streets.hits(way, victim) }
}

spec fn Pencil.can_join(self, streets: Streets, place: Place, direction: Direction) -> Bool {
  opaque
  any way: List<Size> { @joins(streets, place, direction, way) }
}

// Whether the move may be made, and the route can be joined from where it leads.
spec fn Pencil.can_join_by(self, streets: Streets, index: Size, direction: Direction) -> Bool {
  move = streets.moves.get(index) else return false
  @is_open(move.destination(direction), direction) and every marked: Pencil {
    if marked.head == @head
        and marked.tail == @tail
        and only_marks(move, @is_used, marked.is_used) {
      marked.can_join(streets, move.destination(direction), direction)
    }
  }
}

spec fn Pencil.can_pass_through(self, streets: Streets, index: Size) -> Bool {
  @can_join_by(streets, index, :backward) and @can_join_by(streets, index, :forward)
}

spec fn Pencil.can_pass_over(self, streets: Streets, victim: Size) -> Bool {
  victim < streets.hitting.size
    and any index in streets.hitting[victim] { @can_pass_through(streets, index) }
}

spec fn Pencil.can_finish(self, streets: Streets) -> Bool {
  opaque
  any way: List<Size> { @is_finished_by(streets, way) }
}

// Whether the move may be drawn, and the route can then be finished.
spec fn Pencil.can_finish_by(self, streets: Streets, index: Size, direction: Direction) -> Bool {
  move = streets.moves.get(index) else return false
  @is_open(move.destination(direction), direction) and every drawn: Pencil {
    if drawn.extends(self, move, direction) { drawn.can_finish(streets) }
  }
}

// Whether every way to finish the route makes this move next, so that drawing it is no guess.
spec fn Pencil.is_forced(self, streets: Streets, index: Size, direction: Direction) -> Bool {
  every way: List<Size> {
    if @is_finished_by(streets, way) { goes_by(way, index, direction) }
  }
}

// Any one move cuts a way into two, even once that move's places are marked as used.
proof fn way_splits(
  streets: Streets,
  is_used: [Bool],
  marked: [Bool],
  from: Place,
  to: Place,
  way: [Size],
  k: Int,
) {
  require streets.is_way(is_used, from, to, way)
    and 0 <= k < way.size
    and way[k] < streets.moves.size
  require only_marks(streets.moves[way[k]], is_used, marked)
  claim streets.is_way(marked, from, streets.moves[way[k]].before, way[..k])
  claim streets.is_way(marked, streets.moves[way[k]].after, to, way[k + 1..])
}

proof fn next_move_is_open(
  streets: Streets,
  pencil: Pencil,
  place: Place,
  direction: Direction,
  way: [Size],
) {
  require pencil.joins(streets, place, direction, way)
  claim (way.size == 0) == (place == pencil.tip(direction.opposite))
  claim if way.size > 0 {
    index = next_move(way, direction)
    streets.sets_out_from(index, place, direction)
      and streets.exits(place, direction).has(index)
      and pencil.is_open(streets.moves[index].destination(direction), direction)
  }
}

proof fn rest_joins(
  streets: Streets,
  pencil: Pencil,
  marked: Pencil,
  place: Place,
  index: Size,
  direction: Direction,
  way: [Size],
) {
  require pencil.joins(streets, place, direction, way) and goes_by(way, index, direction)
  require index < streets.moves.size
    and only_marks(streets.moves[index], pencil.is_used, marked.is_used)
  require marked.tip(direction.opposite) == pencil.tip(direction.opposite)
  claim marked.joins(
    streets,
    streets.moves[index].destination(direction),
    direction,
    rest_of(way, direction),
  )

  match direction {
    :forward => way_splits(streets, pencil.is_used, marked.is_used, place, pencil.tail, way, 0)
    :backward =>
      way_splits(streets, pencil.is_used, marked.is_used, pencil.head, place, way, way.size - 1)
  }
}

proof fn rest_finishes(
  streets: Streets,
  pencil: Pencil,
  drawn: Pencil,
  index: Size,
  direction: Direction,
  way: [Size],
) {
  require pencil.is_finished_by(streets, way) and goes_by(way, index, direction)
  require index < streets.moves.size and drawn.extends(pencil, streets.moves[index], direction)
  claim drawn.is_finished_by(streets, rest_of(way, direction))
}

proof fn joins_by_its_next_move(
  streets: Streets,
  pencil: Pencil,
  place: Place,
  direction: Direction,
  way: List<Size>,
) {
  require pencil.joins(streets, place, direction, way) and place != pencil.tip(direction.opposite)
  claim streets.exits(place, direction).has(next_move(way, direction))
  claim pencil.can_join_by(streets, next_move(way, direction), direction)

  index = next_move(way, direction)
  move = streets.moves[index]
  prove every marked: Pencil {
    if marked.head == pencil.head
        and marked.tail == pencil.tail
        and only_marks(move, pencil.is_used, marked.is_used) {
      marked.can_join(streets, move.destination(direction), direction)
    }
  } by {
    rest_joins(streets, pencil, marked, place, index, direction, way)
  }
}

proof fn finishes_by_its_next_move(
  streets: Streets,
  pencil: Pencil,
  direction: Direction,
  way: List<Size>,
) {
  require pencil.is_finished_by(streets, way) and not pencil.is_joined()
  claim way.size > 0
    and streets.exits(pencil.tip(direction), direction).has(next_move(way, direction))
  claim pencil.can_finish_by(streets, next_move(way, direction), direction)

  index = next_move(way, direction)
  prove every drawn: Pencil {
    if drawn.extends(pencil, streets.moves[index], direction) { drawn.can_finish(streets) }
  } by {
    rest_finishes(streets, pencil, drawn, index, direction, way)
  }
}

proof fn passes_through_each_move(streets: Streets, pencil: Pencil, way: List<Size>, k: Int) {
  require streets.is_way(pencil.is_used, pencil.head, pencil.tail, way) and 0 <= k < way.size
  claim pencil.can_pass_through(streets, way[k])

  move = streets.moves[way[k]]
  prove every marked: Pencil {
    if marked.head == pencil.head
        and marked.tail == pencil.tail
        and only_marks(move, pencil.is_used, marked.is_used) {
      marked.can_join(streets, move.before, :backward)
        and marked.can_join(streets, move.after, :forward)
    }
  } by {
    way_splits(streets, pencil.is_used, marked.is_used, pencil.head, pencil.tail, way, k)
  }
}

proof fn what_joining_takes(streets: Streets, pencil: Pencil, place: Place, direction: Direction) {
  claim if pencil.can_join(streets, place, direction) and place != pencil.tip(direction.opposite) {
    any index in streets.exits(place, direction) { pencil.can_join_by(streets, index, direction) }
  }

  prove every way: List<Size> {
    if pencil.joins(streets, place, direction, way) and place != pencil.tip(direction.opposite) {
      any index in streets.exits(place, direction) { pencil.can_join_by(streets, index, direction) }
    }
  } by {
    joins_by_its_next_move(streets, pencil, place, direction, way)
  }
}

// A route that can be finished meets none of the griefs that a look watches for.
spec fn Pencil.is_free_of_grief(self, streets: Streets, direction: Direction) -> Bool {
  if @is_joined() { return not @hit_counts.has(0) }
  @can_join(streets, @tip(direction.opposite), direction.opposite)
    and (every victim in 0..@hit_counts.size {
      @hit_counts[victim] > 0 or @can_pass_over(streets, victim)
    })
    and any index in streets.exits(@tip(direction), direction) {
      @can_finish_by(streets, index, direction)
    }
}

proof fn what_finishing_takes(streets: Streets, pencil: Pencil, direction: Direction) {
  claim if pencil.can_finish(streets) { pencil.is_free_of_grief(streets, direction) }

  prove every way: List<Size> {
    if pencil.is_finished_by(streets, way) { pencil.is_free_of_grief(streets, direction) }
  } by {
    next_move_is_open(streets, pencil, pencil.tip(direction), direction, way)
    if not pencil.is_joined() {
      finishes_by_its_next_move(streets, pencil, direction, way)
      prove pencil.joins(streets, pencil.tip(direction.opposite), direction.opposite, way)
      prove every k in 0..way.size { pencil.can_pass_through(streets, way[k]) } by {
        passes_through_each_move(streets, pencil, way, k)
      }
    }
  }
}

proof fn last_move_left_is_forced(
  streets: Streets,
  pencil: Pencil,
  index: Size,
  direction: Direction,
) {
  require not pencil.is_joined()
  require every other in streets.exits(pencil.tip(direction), direction) {
    other == index or not pencil.can_finish_by(streets, other, direction)
  }

  claim pencil.is_forced(streets, index, direction)

  prove every way: List<Size> {
    if pencil.is_finished_by(streets, way) { goes_by(way, index, direction) }
  } by {
    finishes_by_its_next_move(streets, pencil, direction, way)
  }
}
