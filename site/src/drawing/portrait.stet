// Paints the sitter, from the backdrop forward.
import browser
import math { pi }
import ../rules/face { Feature }
import ./anatomy { Expression, Point, neck, sides }
import ./brush { disc, fill, fill_path, inside, oval, stroke }
import ./sitter { Sitter }

// A portrait is a square this many of anatomy's units wide.
const frame = 176.0

// A part of the face is only a dashed outline if all of its features are `untested`. This leaves
// the pen in anatomy's units.
pub fn paint(
  pen: CanvasRenderingContext2D,
  size: F64,
  sitter: Sitter,
  expression: Expression,
  untested: [Feature] = [],
) {
  pen.scale(size / frame, size / frame)
  pen.translate(frame / 2.0, frame / 2.0 - 2.0)
  pen.line_cap = :round
  pen.line_join = :round

  backdrop(pen)
  tilted(pen, expression, () => back_hair(pen, sitter))
  body(pen, sitter)
  tilted(pen, expression, () => {
    head(pen, sitter, expression)
    front_hair(pen, sitter)
    for part in Part.all {
      if part.features.all(feature => untested.has(feature)) {
        sketch_part(pen, part, expression)
      } else {
        paint_part(pen, part, sitter, expression)
      }
    }
  })
}

table Part | features: [Feature] {
  cheeks   | [:blush]
  eyes     | [:eyes, :gaze]
  brows    | [:brow_height, :brow_slant]
  mouth    | [:smile, :lips, :smirk]
}

fn paint_part(pen: CanvasRenderingContext2D, part: Part, sitter: Sitter, expression: Expression) {
  match part {
    :cheeks => for side in sides { cheek(pen, expression, side) }
    :eyes => for side in sides { eye(pen, sitter, expression, side) }
    :brows => for side in sides { stroke(pen, expression.brow(side), sitter.hair, 4.2) }
    :mouth => mouth(pen, sitter, expression)
  }
}

fn sketch_part(pen: CanvasRenderingContext2D, part: Part, expression: Expression) {
  outlines: List<List<Point>> = match part {
    :cheeks => sides.map(side => anatomy.ring(anatomy.cheek(side), 7.0))
    :eyes => sides.map(side => expression.eye(side).outline())
    :brows => sides.map(side => expression.brow(side))
    :mouth => [expression.mouth().upper]
  }

  pen.save()
  pen.set_line_dash([2.0, 3.5])
  for outline in outlines { stroke(pen, outline, "#27425c", 1.3) }
  pen.restore()
}

// Whatever `draw` paints turns with the head.
pub fn tilted(pen: CanvasRenderingContext2D, expression: Expression, draw: fn()) {
  pen.save()
  pen.translate(neck.x, neck.y)
  pen.rotate(expression.tilt_angle())
  pen.translate(-neck.x, -neck.y)
  draw()
  pen.restore()
}

fn backdrop(pen: CanvasRenderingContext2D) {
  light = pen.create_radial_gradient(-20, -20, 20, 0, 0, 135)
  light.add_color_stop(0, "#a9c4bb")
  light.add_color_stop(1, "#456663")
  pen.fill_style = light
  pen.fill_rect(-frame, -frame, 2.0 * frame, 2.0 * frame)
}

fn body(pen: CanvasRenderingContext2D, sitter: Sitter) {
  fill_path(pen, "M-76 96 C-72 76 -44 72 -20 67 H20 C44 72 72 76 76 96 Z", sitter.sweater)
  fill_path(pen, "M-25 68 C-22 90 22 90 25 68 L18 66.5 H-18 Z", "rgb(0 0 0 / 0.18)")
  fill_path(pen, "M-18 40 V68 C-14 83 14 83 18 68 V40 Z", sitter.skin.shade)
}

fn head(pen: CanvasRenderingContext2D, sitter: Sitter, expression: Expression) {
  for side in sides { oval(pen, side * 51.0, 5.0, 7.0, 11.0, sitter.skin.shade) }

  // The lamp is on the left, so a sliver of shade shows down the right.
  outline = expression.head()
  fill(pen, outline, sitter.skin.shade)
  inside(pen, outline, () => oval(pen, -6.0, -3.0, 52.0, 66.0, sitter.skin.base))
  oval(pen, 1.0, 13.0, 6.5, 5.0, sitter.skin.shade)
  stroke(pen, anatomy.nose(), sitter.skin.line, 1.4)
}

fn cheek(pen: CanvasRenderingContext2D, expression: Expression, side: F64) {
  flush = 0.85 * ((expression.value(:blush) + 1.0) / 2.0).pow(2.2)
  center = anatomy.cheek(side)
  glow = pen.create_radial_gradient(center.x, center.y, 4, center.x, center.y, 16)
  glow.add_color_stop(0, "rgb(226 48 66 / {flush.to_fixed(3)})")
  glow.add_color_stop(1, "rgb(226 48 66 / 0)")
  pen.fill_style = glow
  pen.fill_rect(center.x - 16.0, center.y - 16.0, 32, 32)
}

fn eye(pen: CanvasRenderingContext2D, sitter: Sitter, expression: Expression, side: F64) {
  (lids, pupil) = (expression.eye(side), expression.pupil(side))
  fill(pen, lids.outline(), "#fffaf2")
  inside(pen, lids.outline(), () => {
    disc(pen, pupil.x, pupil.y, 6.0, sitter.iris)
    disc(pen, pupil.x, pupil.y, 3.2, "#140c0a")
    disc(pen, pupil.x - 2.0, pupil.y - 2.0, 1.5, "white")
  })

  stroke(pen, lids.lower, sitter.skin.line, 0.8)
  stroke(pen, lids.upper, "#24130e", 2.3)
}

fn mouth(pen: CanvasRenderingContext2D, sitter: Sitter, expression: Expression) {
  lips = expression.mouth()
  outline = lips.outline()
  stroke(pen, outline, sitter.skin.lips, 5.2 + 1.6 * min(expression.value(:lips), 0.0))
  fill(pen, outline, "#45141a")
  inside(pen, outline, () => {
    bottom = lips.lower[lips.lower.size / 2]
    oval(pen, bottom.x, bottom.y + 1.0, 10.0, 5.5, "#dd6f70")
    stroke(pen, lips.upper, "#fffaf2", 7.5)
  })

  stroke(pen, outline, "#45141a", 1.5)
}

fn back_hair(pen: CanvasRenderingContext2D, sitter: Sitter) {
  match sitter.hairstyle {
    :bob => fill_path(
      pen,
      "M-62 -10 C-64 -90 64 -90 62 -10 C62 14 72 40 56 54 H-56 C-72 40 -62 14 -62 -10 Z",
      sitter.hair,
    )
    :bun => {
      disc(pen, 0.0, -67.0, 17.0, sitter.hair)
      oval(pen, 0.0, -18.0, 56.0, 48.0, sitter.hair)
    }
    :curls => for step in -6..=6 {
      angle = F64(step) * pi / 10.5
      disc(pen, 52.0 * angle.sin(), -10.0 - 52.0 * angle.cos(), 17.0, sitter.hair)
    }
    :quiff => oval(pen, 0.0, -22.0, 55.0, 44.0, sitter.hair)
  }
}

// Every fringe stays clear of the highest brows.
fn front_hair(pen: CanvasRenderingContext2D, sitter: Sitter) {
  match sitter.hairstyle {
    :bob => fill_path(
      pen,
      "M-59 22 C-70 -92 70 -92 59 22 H50 C50 -22 42 -42 20 -53 C-10 -40 -50 -52 -50 22 Z",
      sitter.hair,
    )
    :bun => fill_path(
      pen,
      "M-53 -4 C-60 -86 60 -86 53 -4 C46 -38 26 -44 0 -53 C-26 -44 -46 -38 -53 -4 Z",
      sitter.hair,
    )
    :curls => for step in -4..=4 {
      angle = F64(step) * pi / 10.0
      disc(pen, 57.0 * angle.sin(), -13.0 - 47.0 * angle.cos(), 11.5, sitter.hair)
    }
    :quiff => fill_path(
      pen,
      "M-52 -2 C-60 -40 -50 -66 -24 -70 C0 -84 30 -74 48 -78 C52 -70 50 -62 46 -56 C56 -42 56 -20 52 -2 C46 -16 47 -32 38 -45 C14 -42 -14 -52 -38 -45 C-47 -32 -46 -16 -52 -2 Z",
      sitter.hair,
    )
  }
}
