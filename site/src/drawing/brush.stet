// Small helpers for the canvas.
import browser
import math { tau }
import ./anatomy { Point }

pub fn trace_line(pen: CanvasRenderingContext2D, points: [Point]) {
  pen.begin_path()
  for point in points { pen.line_to(point.x, point.y) }
}

pub fn stroke(pen: CanvasRenderingContext2D, points: [Point], color: Str, width: F64) {
  trace_line(pen, points)
  pen.stroke_style = color
  pen.line_width = width
  pen.stroke()
}

pub fn fill(pen: CanvasRenderingContext2D, points: [Point], color: Str) {
  trace_line(pen, points)
  pen.fill_style = color
  pen.fill()
}

// Fills a shape that's written as an SVG path.
pub fn fill_path(pen: CanvasRenderingContext2D, path: Str, color: Str) {
  pen.fill_style = color
  pen.fill(Path2D(path))
}

pub fn oval(pen: CanvasRenderingContext2D, x: F64, y: F64, rx: F64, ry: F64, color: Str) {
  pen.begin_path()
  pen.ellipse(x, y, rx, ry, 0, 0, tau)
  pen.fill_style = color
  pen.fill()
}

pub fn disc(pen: CanvasRenderingContext2D, x: F64, y: F64, radius: F64, color: Str) {
  oval(pen, x, y, radius, radius, color)
}

// Confines what `paint` draws to the inside of an outline.
pub fn inside(pen: CanvasRenderingContext2D, outline: [Point], paint: fn()) {
  pen.save()
  trace_line(pen, outline)
  pen.clip()
  paint()
  pen.restore()
}
