// The teacher's page: A4 on its side, with the bouncing path beside the mirrored yards.

import markup
import ./course { Leg, Point }
import ./fraction { Fraction }
import ./maker { Recipe }
import ./page_labels
import ./puzzle { Puzzle }
import ./scenery { View }
import ./shot { Scene, Shot }
import ./svg { Font, Pen, Place }
import ./yard { Spot, Tile, Yard }

// A leg has the same color in both pictures.
const leg_colors: [Str] = ["#1d5fa8", "#d9730d", "#178a4c", "#9b3fb5", "#0e8f9e", "#c2296b"]
const badge_radius = 2.3
const caption = Font { size: 3.8, is_bold: true }
const small_print = Font { size: 3.1 }

// A part of the page that a picture has to fit in.
data Frame { top_left: Place, width: F64, height: F64 }

// Something on the page that a label shouldn't cover.
data Disc { center: Place, radius: F64 }

pub fn draw(recipe: Recipe, solved: Puzzle, is_hinted: Bool, number: Int?) -> Html {
  scene = solved.scene
  answer = solved.shots[solved.answer]
  letter = scenery.letter(solved.answer)
  svg.page(:landscape, "Bank Shot Key", [
    svg.text(Place { x: 12.0, y: 18.0 }, "Bank Shot key: aim {letter}", Font {
      size: 7.5,
      is_bold: true,
    }),
    page_labels.sheet_number(Place { x: 92.0, y: 18.0 }, number),
    svg.text(Place { x: 12.0, y: 28.0 }, "The bouncing path", caption),
    bouncing(
      Frame { top_left: Place { x: 19.0, y: 38.0 }, width: 92.0, height: 64.0 },
      scene,
      answer,
      letter,
    ),
    bounce_list(Place { x: 12.0, y: 116.0 }, answer, letter),
    svg.text(
      Place { x: 128.0, y: 28.0 },
      "The same path, straight through mirrored yards",
      caption,
    ),
    svg.text(
      Place { x: 128.0, y: 33.0 },
      "Each yard is the last one, flipped over the wall that the line crosses.",
      small_print,
    ),
    unfolded(
      Frame { top_left: Place { x: 128.0, y: 38.0 }, width: 157.0, height: 158.0 },
      scene,
      answer,
      letter,
    ),
    svg.text(Place { x: 12.0, y: 142.0 }, "Why the other aims fail", caption),
    wrong_aims(Frame { top_left: Place { x: 12.0, y: 146.0 }, width: 110.0, height: 52.0 }, solved),
    page_labels.puzzle_footer(Place { x: 12.0, y: 202.0 }, recipe, is_hinted),
  ])
}

// Returns the largest view that shows this many squares, in the middle of the frame.
fn Frame.fit(self, across: Int, up: Int) -> View {
  square = min(@width / F64(across), @height / F64(up))
  origin =
    @top_left.moved((@width - square * F64(across)) / 2.0, (@height + square * F64(up)) / 2.0)
  View { origin, square }
}

fn place(view: View, point: Point) -> Place { view.at(point.x.to_float(), point.y.to_float()) }

// Returns the times at which a shot's legs are drawn to end. The last is inside the marble.
fn stops(fired: Shot, marble: Spot) -> List<Fraction> {
  var times = fired.legs.map(leg => leg.end)
  last = times.size - 1
  times[last] = fired.legs[last].nearest_time(marble)
  times
}

// Joins the places in order, with a color for each leg.
fn path(places: [Place], width: F64) -> Html {
  var lines = List<Html>()
  for i in 1..places.size {
    lines.push(svg.line(places[i - 1], places[i], Pen { color: leg_colors[i - 1], width }))
  }

  svg.group("path", lines)
}

fn bouncing_places(view: View, shooter: Spot, fired: Shot, marble: Spot) -> List<Place> {
  var places: List<Place> = [view.spot(shooter)]
  for i, time in stops(fired, marble) { places.push(place(view, fired.legs[i].point_at(time))) }
  places
}

// The first bounce is at the aim, so it goes by the aim's letter.
fn bounce_name(bounce: Size, letter: Str) -> Text {
  if bounce == 0 { letter } else { "{bounce + 1}" }
}

fn bounce_mark(at: Place, label: Place, name: Str) -> Html {
  Html.join([
    svg.line(at, label, Pen { color: svg.ink, width: 0.2 }),
    svg.circle(at, 0.6, svg.ink),
    svg.badge(label, badge_radius, name, svg.ink),
  ])
}

fn bouncing(frame: Frame, scene: Scene, answer: Shot, letter: Str) -> Html {
  view = frame.fit(scene.yard.width, scene.yard.height)
  places = bouncing_places(view, scene.shooter, answer, scene.target)
  var shapes: List<Html> = [
    scenery.walled_floor(view, scene.yard),
    scenery.pieces(view, scene),
    path(places, 0.6),
  ]

  // A label is outside its wall, and slides along it if it has to.
  var taken = List<Disc>()
  for bounce in 0..scene.bounces {
    (right, down) = scenery.outward(answer.legs[bounce].wall)
    at = places[bounce + 1]
    outside = at.moved(right * 4.6, down * 4.6)
    choices = [0.0, 2.6, -2.6, 5.2, -5.2].map(slide => outside.moved(slide * down, slide * right))
    shapes.push(bounce_mark(at, place_label(choices, edit taken), bounce_name(bounce, letter)))
  }

  svg.group("bouncing", shapes)
}

// Takes the first of the choices at which a label would cover the least of what's already there.
fn place_label(choices: [Place], edit taken: List<Disc>) -> Place {
  center = choices.min_by(choice => taken.sum(disc => disc.overlap_with_label(choice)))
    else panic("a label has choices")
  taken.push(Disc { center, radius: badge_radius })
  center
}

fn Disc.overlap_with_label(self, label: Place) -> F64 {
  max(@radius + badge_radius + 0.3 - (label.x - @center.x).hypot(label.y - @center.y), 0.0)
}

fn bounce_list(first_line: Place, answer: Shot, letter: Str) -> Html {
  var lines = List<Html>()
  for bounce, leg in answer.legs[..answer.legs.size - 1] {
    aim = if bounce == 0 { " (aim {letter})" } else { "" }
    words = "Bounce {bounce + 1}{aim}: {describe_bounce(leg)}"
    lines.push(svg.text(first_line.moved(0.0, 4.3 * F64(bounce)), words, small_print))
  }

  svg.group("bounces", lines)
}

fn describe_bounce(leg: Leg) -> Text {
  point = leg.point_at(leg.end)
  (length, corner) = match leg.wall {
    :left | :right => (point.y, "bottom")
    :bottom | :top => (point.x, "left")
  }

  unit = if Fraction(1).is_below(length) { "squares" } else { "square" }
  "{leg.wall.name} wall, {length.mixed_number()} {unit} from the {corner}"
}

fn unfolded(frame: Frame, scene: Scene, answer: Shot, letter: Str) -> Html {
  // The line only ever leads away from the real yard, so the last copy is the farthest.
  far = answer.legs[scene.bounces].tile
  whole =
    frame.fit((far.column.abs() + 1) * scene.yard.width, (far.row.abs() + 1) * scene.yard.height)
  real_corner = corner_of(scene.yard, Tile { column: max(-far.column, 0), row: max(-far.row, 0) })
  view = View { ..whole, origin: whole.spot(real_corner) }

  // The real yard is drawn last, so that all of its walls show.
  var shapes = List<Html>()
  for leg in reverse answer.legs { shapes.push(mirrored_yard(view, scene, leg.tile)) }
  shapes.push(scenery.shooter(view.spot(scene.shooter), max(view.square, 5.0)))

  straight = answer.legs[0]
  var places: List<Place> = [view.spot(scene.shooter)]
  for time in stops(answer, scene.target) { places.push(place(view, straight.point_at(time))) }
  shapes.push(path(places, min(0.6, view.square / 5.0)))

  var taken: List<Disc> = [Disc { center: places[0], radius: 2.0 }]
  for marble in scene.blockers + [scene.target] {
    for leg in answer.legs {
      center = view.spot(scene.yard.image(marble, leg.tile))
      taken.push(Disc { center, radius: view.square / 2.0 })
    }
  }

  // A label stands square to the line, on either side.
  (across, up) = (F64(straight.heading.x), F64(straight.heading.y))
  (right, down) = (up / across.hypot(up), across / across.hypot(up))
  for bounce in 0..scene.bounces {
    at = places[bounce + 1]
    choices =
      [5.0, -5.0, 8.0, -8.0, 11.0, -11.0].map(reach => at.moved(reach * right, reach * down))
    shapes.push(bounce_mark(at, place_label(choices, edit taken), bounce_name(bounce, letter)))
  }

  svg.group("unfolded", shapes)
}

// Returns the bottom left corner of a mirrored copy.
fn corner_of(yard: Yard, tile: Tile) -> Spot {
  Spot { x: tile.column * yard.width, y: tile.row * yard.height }
}

fn mirrored_yard(view: View, scene: Scene, tile: Tile) -> Html {
  yard = scene.yard
  low = corner_of(yard, tile)
  high = Spot { x: low.x + yard.width, y: low.y + yard.height }
  top_left = view.spot(Spot { x: low.x, y: high.y })
  (width, height) = (F64(yard.width) * view.square, F64(yard.height) * view.square)
  is_real = tile == Tile {}
  wall = Pen { color: scenery.wall_color, width: if is_real { 0.9 } else { 0.35 } }
  svg.group("copy", [
    svg.rectangle(top_left, width, height, if is_real { scenery.floor_color } else { "#f3f8fc" }),
    scenery.grid(view, low, high),
    svg.rectangle(top_left, width, height, "none", wall),
    Html.join(
      scene.blockers.map(spot => scenery.blocker(view.spot(yard.image(spot, tile)), view.square))
    ),
    scenery.target(view.spot(yard.image(scene.target, tile)), view.square),
  ])
}

// Draws a small yard for each wrong aim, in one row or two.
fn wrong_aims(frame: Frame, solved: Puzzle) -> Html {
  count = solved.shots.size - 1
  rows = if count <= 3 { 1 } else { 2 }
  columns = count.ceil_div(rows)
  (width, height) = (frame.width / F64(max(columns, 3)), min(frame.height / F64(rows), 36.0))
  var pictures = List<Html>()
  for position, wrong in solved.shots {
    if position == solved.answer { continue }
    (column, row) = (pictures.size % columns, pictures.size / columns)
    top_left = frame.top_left.moved(width * F64(column), height * F64(row))
    cell = Frame { top_left, width: width - 3.0, height: height - 6.5 }
    pictures.push(wrong_aim(cell, solved.scene, wrong, scenery.letter(position)))
  }

  Html.join(pictures)
}

// The caption goes just below the frame.
fn wrong_aim(frame: Frame, scene: Scene, wrong: Shot, letter: Str) -> Html {
  :blocked(blocker) = wrong.ending else panic("a puzzle's wrong aims are all blocked")
  view = frame.fit(scene.yard.width, scene.yard.height)
  bounces = (wrong.legs.size - 1).with_noun("bounce", "bounces")
  below = view.at(F64(scene.yard.width) / 2.0, 0.0).moved(0.0, 3.6)
  svg.group("wrong", [
    scenery.walled_floor(view, scene.yard),
    scenery.pieces(view, scene),
    path(bouncing_places(view, scene.shooter, wrong, blocker), 0.3),
    svg.circle(view.spot(blocker), view.square * 0.85, "none", Pen { color: svg.ink, width: 0.25 }),
    svg.text(below, "{letter}: {bounces}, blocked", Font { size: 2.4, anchor: :middle }),
  ])
}
