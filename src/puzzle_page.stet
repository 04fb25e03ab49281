// The sheet that the solver gets. It's drawn from the scene, the exhibits and any head start, and
// isn't given the answer. But one exhibit was placed from the answer: the cake is where a swing
// just missed.
import ./artwork { Cell, draw_thing }
import ./figure { point }
import ./furniture { Thing }
import ./generator { Grade }
import ./incident { Exhibit }
import ./layout { caption, draw_masthead, margin, text_width, write_paragraph }
import ./press { Font, Page, page_width }
import ./rider { rider_on }
import ./scene { Fate, Scene }
import ./sofa { Square, Swing, all_squares }
import ./street_map { Grid, draw_map, draw_riders, draw_streets, label_ends }
import ./tracks { draw_lone_swing, draw_opening, draw_sweep }

const heading = "Which Way the Sofa Went"

const story = "The sofa has arrived, and downtown would like an explanation. Two unicyclists, "
  + "Pinkerton (P) and Bluett (B), carried it between them from START to END. Work out every swing, "
  + "and pencil in both of their tracks."

// The map is as large as the rules below it leave room for. All that's below it is placed from its
// bottom edge.
const map_top = 47.0
const map_width = 157.0
const map_bottom = map_top + map_width

// At that width the squares are a little small for the words that go on them, so those are set
// larger than on the other maps.
const map_type_scale = 1.06

pub fn puzzle_page(
  grade: Grade,
  number: Int,
  scene: Scene,
  exhibits: [Exhibit],
  head_start: [Swing] = [],
) -> Page {
  var page = Page("{heading}: {grade.name} case {number}")
  draw_masthead(edit page, heading, grade, number)
  _ = write_paragraph(edit page, story, point(margin, 33.0), text_width, Font {
    face: :plain,
    size: 3.4,
  })

  grid = Grid {
    corner: point((page_width - map_width) / 2.0, map_top),
    width: map_width,
    size: scene.size,
  }

  draw_map(edit page, grid, scene, exhibits)
  page.with_type_scaled(map_type_scale, (edit map) => {
    draw_opening(edit map, grid, scene.start, head_start, exhibits)
    draw_riders(edit map, grid, scene)
    label_ends(edit map, grid, scene)
  })

  if not head_start.is_empty() { announce_head_start(edit page, head_start.size) }
  draw_sample_swing(edit page)
  write_rules(edit page, grade, scene)
  draw_key(edit page)
  page
}

fn announce_head_start(edit page: Page, count: Int) {
  swings = if count == 1 { "swing is" } else { "{count} swings are" }
  font = Font { face: :bold, size: 3.2, alignment: :middle }
  page.write("The first {swings} drawn for you.", point(page_width / 2.0, map_bottom + 4.3), font)
}

fn rules(grade: Grade, scene: Scene) -> List<Text> {
  last = rider_on(scene.finish.anchor, scene.start)
  [
    "They take turns. One wobbles in place while the other swings a quarter circle around them, "
      + "either way, to another crossing. Pinkerton swung first, and {last.title} swung last.",
    "A swing flattens all eight squares that the sofa passes over. Only the far crossing escapes.",
    "The sofa hit everything fallen, at least once, and nothing that is still standing.",
    "It never left the map, or came back to a position that it had been in. A rider may come back "
      + "to a crossing.",
    "Just one route fits. Work from both ends, and expect to look up to {grade.look_ahead} swings "
      + "ahead to rule out a wrong turn. A turn is also wrong if it leaves the other end stuck, or "
      + "leaves no way in, or no way out, for something fallen that the sofa has yet to hit.",
  ]
}

fn write_rules(edit page: Page, grade: Grade, scene: Scene) {
  var y = map_bottom + 9.0
  for i, rule in rules(grade, scene) {
    page.write("{i + 1}", point(60.0, y), Font { face: :bold, size: 3.2 })
    y = write_paragraph(edit page, rule, point(64.0, y), 108.0, Font { face: :plain, size: 3.2 })
      + 1.0
  }
}

fn draw_sample_swing(edit page: Page) {
  grid = Grid { corner: point(margin, map_bottom + 6.5), width: 39.0, size: 3 }
  swing = Swing {
    from: Square { x: 2, y: 2 },
    anchor: Square { x: 0, y: 2 },
    to: Square { x: 0, y: 0 },
  }

  draw_sweep(edit page, grid, swing)
  draw_streets(edit page, grid, _ => false)
  for square in all_squares(grid.size).filter(square => swing.just_misses(square)) {
    draw_thing(edit page, Thing.wedding_cake.drawing(), :standing, :left, grid.cell(square))
  }

  draw_lone_swing(edit page, grid, swing, :before_the_track)
  page.write("One swing flattens the pink.", grid.below(4.5), caption)
}

fn draw_key(edit page: Page) {
  for fate in Fate.all {
    center = point(186.0, map_bottom + 14.0 + 23.0 * F64(Int(fate)))
    draw_thing(edit page, Thing.hydrant.drawing(), fate, :right, Cell { center, width: 17.0 })
    page.write(fate.name.upper_ascii(), center.plus(point(0.0, 11.5)), caption)
  }
}
