// The SVG shapes that the pages use. Lengths are in millimeters, from the page's top left corner.

import markup

pub data Place { x: F64, y: F64 }

pub fn Place.moved(self, right: F64, down: F64) -> Place { Place { x: @x + right, y: @y + down } }

pub data Pen { color: Str, width: F64, dashes: Str = "none" }

pub const no_pen = Pen { color: "none", width: 0.0 }
pub const ink = "#22303c"
pub const soft_ink = "#5d6b78"

pub type Anchor = start | middle | end

pub data Font { size: F64, color: Str = ink, is_bold: Bool = false, anchor: Anchor = :start }

// Every page is A4, one way up or the other.
pub table Paper | width: Int | height: Int {
  portrait      | 210        | 297
  landscape     | 297        | 210
}

fn mm(length: F64) -> Text { length.to_fixed(2) }

// Without the style, a browser would shrink the page to fit its own choice of paper and margins.
pub fn page(paper: Paper, title: Str, shapes: [Html]) -> Html {
  (width, height) = (paper.width, paper.height)
  style: Html = match paper {
    :portrait => "<style>@page \{ size: A4 portrait; margin: 0 }</style>"
    :landscape => "<style>@page \{ size: A4 landscape; margin: 0 }</style>"
  }

  """
    <svg xmlns="http://www.w3.org/2000/svg" width="{width}mm" height="{height}mm" viewBox="0 0 {width} {height}" font-family="Helvetica, Arial, sans-serif" stroke-linecap="round">
    <title>{title}</title>
    {style}
    <rect width="{width}" height="{height}" fill="white"/>
    {shapes}</svg>

    """
}

// The name says what the shapes show, for anyone who restyles or reads the file.
pub fn group(name: Str, shapes: [Html]) -> Html { "<g class='{name}'>\n{shapes}</g>\n" }

pub fn line(from: Place, to: Place, pen: Pen) -> Html {
  """
    <line x1="{mm(from.x)}" y1="{mm(from.y)}" x2="{mm(to.x)}" y2="{mm(to.y)}" stroke="{pen.color}" stroke-width="{mm(pen.width)}" stroke-dasharray="{pen.dashes}"/>

    """
}

pub fn circle(center: Place, radius: F64, fill: Str, pen: Pen = no_pen) -> Html {
  """
    <circle cx="{mm(center.x)}" cy="{mm(center.y)}" r="{mm(radius)}" fill="{fill}" stroke="{pen.color}" stroke-width="{mm(pen.width)}"/>

    """
}

pub fn rectangle(top_left: Place, width: F64, height: F64, fill: Str, pen: Pen = no_pen) -> Html {
  """
    <rect x="{mm(top_left.x)}" y="{mm(top_left.y)}" width="{mm(width)}" height="{mm(height)}" fill="{fill}" stroke="{pen.color}" stroke-width="{mm(pen.width)}"/>

    """
}

pub fn text(baseline: Place, words: Str, font: Font) -> Html {
  weight = if font.is_bold { "bold" } else { "normal" }
  """
    <text x="{mm(baseline.x)}" y="{mm(baseline.y)}" font-size="{mm(font.size)}" font-weight="{weight}" text-anchor="{font.anchor.name}" fill="{font.color}">{words}</text>

    """
}

// A letter or a digit in a small disc.
pub fn badge(center: Place, radius: F64, label: Str, color: Str) -> Html {
  font = Font { size: radius * 1.35, color, is_bold: true, anchor: :middle }
  Html.join([
    circle(center, radius, "white", Pen { color, width: radius / 8.0 }),
    text(center.moved(0.0, radius * 0.48), label, font),
  ])
}
