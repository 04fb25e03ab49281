// The next step for someone who is partway through a scene. It's worked out from the scene and
// their own swings, and isn't given the answer or the cake's near miss.
part of reasoning

// The swing that has to come next in this direction, and how far ahead it takes to see that.
pub data Inference { direction: Direction, swing: Swing, look_ahead: Int }

// Takes the shortest look that will do, and goes forward on a tie. The workings have to be right.
// Returns none if their ends have met, or if looking `max_look_ahead` swings ahead isn't enough.
pub fn infer(scene: Scene, workings: Workings, max_look_ahead: Int) -> Inference? {
  require scene.start.is_on_a_street(scene.size) and scene.finish.is_on_a_street(scene.size)

  streets = Streets.of(scene, victims_in(scene, none))
  var pencil = Pencil.new(scene, streets)
  for direction in Direction.all {
    for swing in workings.swings(direction) { pencil.draw(streets.move_for(swing), direction) }
  }

  if pencil.is_joined() { return none }
  step = try pencil.easiest_step(streets, max_look_ahead)
  swing = streets.moves[step.move].swing
  Inference { direction: step.direction, swing, look_ahead: step.look_ahead }
}

fn Streets.move_for(self, swing: Swing) -> read Move {
  @moves.first_where(move => move.swing == swing) else panic("the swing spares what's standing")
}
