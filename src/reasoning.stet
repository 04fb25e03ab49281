// Solves a scene as a person would, and measures how far ahead that has to look.
//
// The route is penciled in from both ends. A swing is drawn only when the other choice has been
// ruled out, by following it for a few swings and seeing that it always comes to grief:
// - the sofa has nowhere to go, or the other end of the route has nowhere to come from;
// - the ends meet while something fallen is unexplained; or
// - something fallen is cut off, so that each swing that would hit it has no way in or no way out.
// Swings that are traced to see that something is cut off count toward the look-ahead too.
// A solver who knows that the cake was just missed counts that as one more fallen thing.
// README.md says exactly what a look of N swings takes in, so keep it in step with this file.
//
// The parts `ways` and `routes` hold the proof that it never guesses, and `inference` takes one
// step for a hint.
part ways, routes, inference

import ./scene { Fate, Scene, is_possible_trip, obeys_the_rules }
import ./sofa { Sofa, Square, Swing }
import ./workings { Direction, Workings, has_ends, is_swing_number }

pub data Deduction { route: List<Swing>, look_ahead: Int }

// Returns none if looking `max_look_ahead` swings ahead isn't enough to find a route. Each swing is
// settled by the shortest look that will do, and the result has the longest of those.
// `near_miss` is a square that the solver knows to be the far crossing of some swing.
// `opening` is the swings from the start that are drawn already, which have to be right.
pub fn deduce(
  scene: Scene,
  max_look_ahead: Int,
  near_miss: Square? = none,
  opening: [Swing] = [],
) -> Deduction? {
  require scene.start.is_on_a_street(scene.size) and scene.finish.is_on_a_street(scene.size)

  // It never guesses: if it finds a route, then the rules allow no other.
  claim if result is some(deduction) {
    every route: List<Swing> {
      if obeys_the_rules(scene, route)
          and bears_out(route, near_miss)
          and has_ends(route, opening, []) {
        route == deduction.route
      }
    }
  }

  streets = Streets.of(scene, victims_in(scene, near_miss))
  var pencil = Pencil.of(scene, streets, opening, [])
  var outward = copy opening, homeward = List<Swing>(), look_ahead = 0
  spec given = pencil
  while not pencil.is_joined() {
    // What's been penciled in so far is part of every way to solve the scene.
    invariant every way: List<Size> {
      if given.agrees_with(streets, opening, [], way) {
        pencil.agrees_with(streets, outward, homeward, way)
      }
    }

    step = try pencil.easiest_step(streets, max_look_ahead)
    move = streets.moves[step.move]
    spec earlier = pencil
    pencil.draw(move, step.direction)
    proof forced_move_agrees(streets, earlier, pencil, outward, homeward, step.move, step.direction)
    look_ahead = max(look_ahead, step.look_ahead)
    match step.direction {
      :forward => outward.push(move.swing)
      :backward => homeward.push(move.swing)
    }
  }

  if not pencil.explains_everything() { return none }
  proof only_route(scene, streets, opening, given, pencil, outward, homeward)
  Deduction { route: outward + homeward.reversed(), look_ahead }
}

spec fn bears_out(route: [Swing], near_miss: Square?) -> Bool {
  if near_miss is some(square) {
    any swing in route { swing.just_misses(square) }
  } else {
    true
  }
}

// Something that the route has to explain.
type Victim = fallen(Square) | just_missed(Square)

fn Victim.is_explained_by(self, swing: Swing) -> Bool {
  match self {
    :fallen(square) => swing.sweeps(square)
    :just_missed(square) => swing.just_misses(square)
  }
}

fn victims_in(scene: Scene, near_miss: Square?) -> List<Victim> {
  claim every route: List<Swing> {
    if obeys_the_rules(scene, route) and bears_out(route, near_miss) { explains_all(route, result) }
  }

  var victims = scene.squares(:fallen).map(square => Victim.fallen(square))
  if near_miss is some(square) { victims.push(:just_missed(square)) }
  victims
}

// A position of the sofa, numbered by the square under its middle.
type Place = Size

fn place_of(sofa: Sofa, scene: Scene) -> Place { sofa.middle().y * scene.size + sofa.middle().x }

// A swing that spares everything standing. Its victims are indexes into the streets' victims.
data Move { swing: Swing, before: Place, after: Place, victims: List<Size> }

fn Move.destination(self, direction: Direction) -> Place {
  if direction == :forward { @after } else { @before }
}

// Every move in a scene, and their indexes by place and by victim.
type Streets {
  victims: List<Victim>,
  moves: List<Move>,
  leaving: List<List<Size>>,
  arriving: List<List<Size>>,
  hitting: List<List<Size>>,
}
  claim every place, indexes in @leaving {
    every index in indexes { index < @moves.size and @moves[index].before == place }
  }
  claim every place, indexes in @arriving {
    every index in indexes { index < @moves.size and @moves[index].after == place }
  }
  claim every index, move in @moves {
    is_listed(@leaving, move.before, index)
      and is_listed(@arriving, move.after, index)
      and every victim in move.victims { is_listed(@hitting, victim, index) }
  }

spec fn is_listed(lists: [List<Size>], key: Size, index: Int) -> Bool {
  key < lists.size and any listed in lists[key] { listed == index }
}

// Each rider keeps to alternate crossings, and the sofa changes its heading at each swing. So a
// place fixes who is where and whose turn it is, however the sofa got there.
fn Streets.of(scene: Scene, to_explain: [Victim]) -> Streets {
  proved require scene.start.is_on_a_street(scene.size)
  claim result.leaving.size == scene.size * scene.size
  claim result.victims == to_explain and result.hitting.size == to_explain.size
  claim result.has_every_move(scene)
  claim every move in result.moves { move.stands_for(move.swing, scene, to_explain) }

  standing = scene.squares(:standing)
  place_count = scene.size * scene.size
  var streets = Streets {
    victims: copy to_explain,
    moves: [],
    leaving: List.filled(place_count, []),
    arriving: List.filled(place_count, []),
    hitting: List.filled(to_explain.size, []),
  }

  swings = every_swing(scene)
  for at, swing in swings {
    invariant streets.leaving.size == place_count and streets.hitting.size == to_explain.size
    invariant every move in streets.moves { move.stands_for(move.swing, scene, to_explain) }
    invariant every done in swings[..at] {
      if spares(done, standing) {
        any move in streets.moves { move.stands_for(done, scene, to_explain) }
      }
    }

    if standing.any(square => swing.sweeps(square)) { continue }
    var victims = List<Size>()
    for index, victim in to_explain {
      invariant every k in 0..index {
        if to_explain[k].is_explained_by(swing) { victims.has(k) }
      }

      if victim.is_explained_by(swing) { victims.push(index) }
    }

    before = place_of(swing.before(), scene)
    after = place_of(swing.after(), scene)
    streets.add(Move { swing, before, after, victims })
  }

  proof no_move_is_missing(scene, streets, swings)
  streets
}

// The swings that could follow from the start if nothing were in the way.
fn every_swing(scene: Scene) -> List<Swing> {
  proved require scene.start.is_on_a_street(scene.size)
  claim has_every_swing(result, scene)

  var swings = List<Swing>(), waiting: List<Sofa> = [scene.start]
  var is_seen = List.filled(scene.size * scene.size, false)
  while waiting.pop() is some(sofa) {
    invariant is_explored(scene, is_seen, swings, waiting)

    spec seen_before = is_seen
    if replace(edit is_seen[place_of(sofa, scene)], true) { continue }
    onward = sofa.swings(scene.size)
    proof exploring(scene, seen_before, swings, waiting, sofa, onward)
    swings.extend(onward)
    waiting.extend(onward.map(swing => swing.after()))
  }

  swings
}

fn Streets.add(edit self, take move: Move) {
  claim @moves == old @moves + [old move]
  claim @leaving.size == old @leaving.size and @hitting.size == old @hitting.size

  @leaving[move.before].push(@moves.size)
  @arriving[move.after].push(@moves.size)
  for at, victim in move.victims {
    invariant every done in move.victims[..at] { is_listed(@hitting, done, @moves.size) }

    @hitting[victim].push(@moves.size)
  }

  @moves.push(move)
}

fn Streets.moves_from(self, place: Place, direction: Direction) -> [Size] {
  if direction == :forward { @leaving[place] } else { @arriving[place] }
}

fn Streets.move_for(self, swing: Swing) -> read Move {
  @moves[@index_of(swing) else panic("the swing spares what's standing")]
}

fn Streets.index_of(self, swing: Swing) -> Size? { @moves.find_where(move => move.swing == swing) }

// The route so far: forward from the start to `head`, and backward from the finish to `tail`.
type Pencil { head: Place, tail: Place, is_used: List<Bool>, hit_counts: List<Size> }

data Step { move: Size, direction: Direction, look_ahead: Int }

fn Pencil.new(scene: Scene, streets: Streets) -> Pencil {
  head = place_of(scene.start, scene)
  tail = place_of(scene.finish, scene)
  is_used = List.filled_by(streets.leaving.size, place => place == head or place == tail)
  Pencil { head, tail, is_used, hit_counts: List.filled(streets.hitting.size, 0) }
}

// The pencil of someone who has drawn these swings from each end.
fn Pencil.of(scene: Scene, streets: Streets, outward: [Swing], homeward: [Swing]) -> Pencil {
  proved require streets.is_map_of(scene) and streets.leaving.size == scene.size * scene.size
  proved require scene.finish.is_on_a_street(scene.size)
  claim result.has_both_ends() and result.follows(scene, streets, outward, homeward)

  var pencil = Pencil.new(scene, streets)
  proof blank_follows(scene, streets, pencil)
  for at, swing in outward {
    invariant pencil.has_both_ends() and pencil.follows(scene, streets, outward[..at], [])

    spec earlier = pencil
    pencil.draw(streets.move_for(swing), :forward)
    proof drawing_follows(scene, streets, earlier, pencil, outward[..at], [], swing, :forward)
  }

  for at, swing in homeward {
    // All of the outward swings are drawn by now.
    invariant pencil.has_both_ends() and pencil.follows(scene, streets, outward, homeward[..at])

    spec earlier = pencil
    pencil.draw(streets.move_for(swing), :backward)
    proof drawing_follows(
      scene,
      streets,
      earlier,
      pencil,
      outward,
      homeward[..at],
      swing,
      :backward,
    )
  }

  pencil
}

fn Pencil.is_joined(self) -> Bool { @head == @tail }
fn Pencil.explains_everything(self) -> Bool { not @hit_counts.has(0) }

// The end of the route that grows in this direction.
fn Pencil.tip(self, direction: Direction) -> Place {
  if direction == :forward { @head } else { @tail }
}

// Whether the route could grow into this place. The only used one is its own other end.
fn Pencil.may_enter(self, place: Place, direction: Direction) -> Bool {
  not @is_used[place] or place == @tip(direction.opposite)
}

fn Pencil.draw(edit self, move: Move, direction: Direction) {
  claim @extends(old self, move, direction)

  if direction == :forward { @head = move.after } else { @tail = move.before }
  @is_used[move.destination(direction)] = true
  for victim in move.victims { @hit_counts[victim] += 1 }
}

fn Pencil.erase(edit self, move: Move, direction: Direction) {
  claim adds_hits(@hit_counts, move.victims, old @hit_counts)

  @is_used[move.destination(direction)] = @is_joined()
  if direction == :forward { @head = move.before } else { @tail = move.after }
  for victim in move.victims { @hit_counts[victim] -= 1 }
}

// Finds the swing, at either end, that the shortest look shows to be the only one possible.
fn Pencil.easiest_step(edit self, streets: Streets, max_look_ahead: Int) -> Step? {
  proved require @has_both_ends() and not @is_joined()
  claim self == old self
  claim if result is some(step) { @is_forced(streets, step.move, step.direction) }
  claim if result is some(step) { 1 <= step.look_ahead <= max_look_ahead }

  for look_ahead in 1..=max_look_ahead {
    for direction in Direction.all {
      invariant self == old self

      var plausible = List<Size>()
      moves = streets.moves_from(@tip(direction), direction)
      for at, move in moves {
        invariant every tried in moves[..at] {
          plausible.has(tried) or not (old self).can_finish_by(streets, tried, direction)
        }

        if @is_plausible(streets, move, direction, look_ahead) { plausible.push(move) }
      }

      if plausible is [move] {
        proof last_move_left_is_forced(streets, old self, move, direction)
        return Step { move, direction, look_ahead }
      }
    }
  }

  none
}

// Whether a move survives a look of this many swings, counting itself.
fn Pencil.is_plausible(
  edit self,
  streets: Streets,
  index: Size,
  direction: Direction,
  look: Int,
) -> Bool {
  proved require @has_both_ends() and streets.sets_out_from(index, @tip(direction), direction)
  claim self == old self
  claim if (old self).can_finish_by(streets, index, direction) { result }

  move = streets.moves[index]
  if not @may_enter(move.destination(direction), direction) { return false }
  @draw(move, direction)
  survives = @can_go_on(streets, direction, look - 1)
  @erase(move, direction)
  survives
}

fn Pencil.can_go_on(edit self, streets: Streets, direction: Direction, look: Int) -> Bool {
  proved require @has_both_ends()
  claim self == old self
  claim if (old self).can_finish(streets) { result }

  proof what_finishing_takes(streets, self, direction)
  if @is_joined() { return @explains_everything() }
  if look == 0 { return true }
  if not @has_way(streets, @tip(direction.opposite), direction.opposite, look) { return false }
  for victim in 0..@hit_counts.size {
    if @hit_counts[victim] == 0 and not @can_hit(streets, victim, look) { return false }
  }

  moves = streets.moves_from(@tip(direction), direction)
  for at, move in moves {
    invariant self == old self
    invariant every tried in moves[..at] { not (old self).can_finish_by(streets, tried, direction) }

    if @is_plausible(streets, move, direction, look) { return true }
  }

  false
}

// Whether some swing that hits the victim has both a way in and a way out. Making a puzzle
// takes a tenth longer if this isn't inlined.
inline fn Pencil.can_hit(edit self, streets: Streets, victim: Size, look: Int) -> Bool {
  claim self == old self
  claim if (old self).can_pass_over(streets, victim) { result }

  for index in streets.hitting[victim] {
    move = streets.moves[index]
    if not @may_enter(move.before, :backward) or not @may_enter(move.after, :forward) { continue }
    used_before = replace(edit @is_used[move.before], true)
    used_after = replace(edit @is_used[move.after], true)
    is_open = @has_way(streets, move.before, :backward, look - 1)
      and @has_way(streets, move.after, :forward, look - 1)
    @is_used[move.after] = used_after
    @is_used[move.before] = used_before
    if is_open { return true }
  }

  false
}

// Whether the sofa can go on from here for this many swings, or else join the route before then.
fn Pencil.has_way(
  edit self,
  streets: Streets,
  place: Place,
  direction: Direction,
  look: Int,
) -> Bool {
  claim self == old self
  claim if (old self).can_join(streets, place, direction) { result }

  if look == 0 or place == @tip(direction.opposite) { return true }
  for index in streets.moves_from(place, direction) {
    next = streets.moves[index].destination(direction)
    if not @may_enter(next, direction) { continue }
    was_used = replace(edit @is_used[next], true)
    is_open = @has_way(streets, next, direction, look - 1)
    @is_used[next] = was_used
    if is_open { return true }
  }

  proof what_joining_takes(streets, old self, place, direction)
  false
}
