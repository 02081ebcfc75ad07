// Draws the yard and what's in it, at any place and size. It draws nothing of a shot's path.

import markup
import ./shot { Scene }
import ./svg { Pen, Place }
import ./yard { Spot, Wall, Yard }

// Where the yard's bottom left corner is on the page, and how wide a square is.
pub data View { origin: Place, square: F64 }

pub fn View.at(self, x: F64, y: F64) -> Place { @origin.moved(x * @square, -y * @square) }
pub fn View.spot(self, spot: Spot) -> Place { @at(F64(spot.x), F64(spot.y)) }

pub const floor_color = "#fffaf0"
pub const wall_color = "#8a6a4f"
pub const aim_color = "#1d5fa8"

pub fn letter(position: Size) -> Text { "{Char(u8('A' + position))}" }

// Draws the lines of squared paper, from a bottom left corner to a top right one.
pub fn grid(view: View, low: Spot, high: Spot) -> Html {
  pen = Pen { color: "#b4cfe3", width: 0.06 + view.square * 0.012 }
  var lines = List<Html>()
  for x in low.x..=high.x {
    lines.push(svg.line(view.spot(Spot { x, y: low.y }), view.spot(Spot { x, y: high.y }), pen))
  }

  for y in low.y..=high.y {
    lines.push(svg.line(view.spot(Spot { x: low.x, y }), view.spot(Spot { x: high.x, y }), pen))
  }

  svg.group("grid", lines)
}

// The walls' thickness is all outside the yard, so a shot bounces on a line of the grid.
pub fn walled_floor(view: View, yard: Yard) -> Html {
  top_left = view.at(0.0, F64(yard.height))
  width = F64(yard.width) * view.square
  height = F64(yard.height) * view.square
  thick = view.square * 0.2
  Html.join([
    svg.rectangle(
      top_left.moved(-thick, -thick),
      width + 2.0 * thick,
      height + 2.0 * thick,
      wall_color,
    ),
    svg.group("floor", [svg.rectangle(top_left, width, height, floor_color)]),
    grid(view, Spot { x: 0, y: 0 }, Spot { x: yard.width, y: yard.height }),
  ])
}

pub fn pieces(view: View, scene: Scene) -> Html {
  Html.join([
    Html.join(scene.blockers.map(spot => blocker(view.spot(spot), view.square))),
    target(view.spot(scene.target), view.square),
    shooter(view.spot(scene.shooter), view.square),
  ])
}

// A marble has no outline, which would make it look bigger than it is.
pub fn blocker(center: Place, square: F64) -> Html {
  svg.group("blocker", [
    svg.circle(center, square * 0.5, "#5b7488"),
    svg.circle(center.moved(-square * 0.04, -square * 0.04), square * 0.4, "#7f98ab"),
    svg.circle(center.moved(-square * 0.17, -square * 0.19), square * 0.11, "#e3edf4"),
  ])
}

pub fn target(center: Place, square: F64) -> Html {
  svg.group("target", [
    svg.circle(center, square * 0.5, "#d63b2f"),
    svg.circle(center, square * 0.35, "white"),
    svg.circle(center, square * 0.2, "#d63b2f"),
  ])
}

// The shooter is a point, so it's a dot on crosshairs and not a disc.
pub fn shooter(center: Place, square: F64) -> Html {
  arm = square * 0.36
  pen = Pen { color: svg.ink, width: square * 0.045 }
  svg.group("shooter", [
    svg.circle(center, square * 0.11, svg.ink),
    svg.line(center.moved(-arm, 0.0), center.moved(arm, 0.0), pen),
    svg.line(center.moved(0.0, -arm), center.moved(0.0, arm), pen),
  ])
}

// Marks each aim with a dot on the wall, and its letter outside.
pub fn aims(view: View, yard: Yard, spots: [Spot]) -> Html {
  var marks = List<Html>()
  for position, spot in spots {
    (right, down) = outward(yard.wall_at(spot) else panic("an aim is on a wall"))
    dot = view.spot(spot)
    label = dot.moved(right * view.square * 0.72, down * view.square * 0.72)
    marks.push(svg.group("aim", [
      svg.line(dot, label, Pen { color: aim_color, width: view.square * 0.05 }),
      svg.circle(dot, view.square * 0.11, aim_color, Pen {
        color: "white",
        width: view.square * 0.03,
      }),
      svg.badge(label, view.square * 0.34, letter(position), aim_color),
    ]))
  }

  Html.join(marks)
}

// Returns the way out through a wall, as right and down on the page.
pub table outward(wall: Wall) -> (F64, F64) {
  :left   => (-1.0, 0.0)
  :right  => (1.0, 0.0)
  :bottom => (0.0, 1.0)
  :top    => (0.0, -1.0)
}
