// Photographic plates, on which the lines of many faces pile up. The heads are lined up, as for any
// composite, so a tilt shows in the shoulders.
import ../rules/face { Face }
import ../rules/sheet { Sheet }
import ./anatomy { Expression, Point, sides }

// A plate is this many pixels square, and takes in `field` of anatomy's units from `corner`.
pub const size = 200
const field = 156.0
const corner = Point { x: -78.0, y: -70.0 }

// The ink that a line leaves for each pixel of its length. Ink is counted in whole numbers, so that
// whatever is the same in every face cancels exactly.
const full_ink = 1000.0

pub data Plate { ink: List<Int>, faces: Int }

pub data Plates { circled: Plate, rejected: Plate }

pub fn expose(sheets: [Sheet]) -> Plates {
  spec frames = sheets.flat_map(judged => judged.frames)
  claim result.circled.faces == frames.count(frame => frame.is_circled)
  claim result.rejected.faces == frames.count(frame => not frame.is_circled)

  blank = Plate { ink: List.filled(size * size, 0), faces: 0 }
  var plates = Plates { circled: blank, rejected: blank }
  for judged in sheets {
    for frame in judged.frames {
      edit pile = if frame.is_circled { plates.circled } else { plates.rejected }
      pile.add_face(frame.face)
    }
  }

  plates.circled.soften()
  plates.rejected.soften()
  plates
}

// The pixel that a point of the face falls on.
pub fn pixel_at(point: Point) -> Int {
  at = to_pixels(point)
  at.y.to_int_clamped(0, size - 1) * size + at.x.to_int_clamped(0, size - 1)
}

fn to_pixels(point: Point) -> Point {
  scale = F64(size) / field
  Point { x: (point.x - corner.x) * scale, y: (point.y - corner.y) * scale }
}

fn Plate.add_face(edit self, shown: Face) {
  expression = Expression(shown)
  @faces += 1
  @add_line(expression.head(), 0.5)
  @add_line(anatomy.nose(), 0.5)
  @add_line(expression.mouth().outline(), 1.0)
  for side in sides {
    @add_line(expression.brow(side), 2.0)
    @add_line(expression.eye(side).upper, 1.0)
    @add_line(expression.eye(side).lower, 0.4)
    @add_line(anatomy.ring(expression.pupil(side), 1.8), 1.2)
    @add_line(shoulder(expression, side), 1.0)
    for line in blush_lines(side) { @add_line(line, 0.2 * (1.0 + expression.value(:blush))) }
  }
}

fn shoulder(expression: Expression, side: F64) -> List<Point> {
  anatomy.curve(t => {
    upright = Point { x: side * (42.0 + 22.0 * t), y: 68.0 + 4.0 * t + 2.0 * t * t }
    upright.turned(-expression.tilt_angle(), anatomy.neck)
  })
}

fn blush_lines(side: F64) -> List<List<Point>> {
  center = anatomy.cheek(side)
  [-5.0, 0.0, 5.0].map(offset => {
    anatomy.curve(t => Point { x: center.x + offset + 2.5 * t, y: center.y - 4.0 * t }, steps: 1)
  })
}

fn Plate.add_line(edit self, points: [Point], darkness: F64) {
  for i in 1..points.size {
    (from, to) = (to_pixels(points[i - 1]), to_pixels(points[i]))
    length = (to.x - from.x).hypot(to.y - from.y)
    dots = length.ceil().to_int_clamped(1, size)
    for dot in 0..dots {
      along = (F64(dot) + 0.5) / F64(dots)
      at = Point { x: from.x + (to.x - from.x) * along, y: from.y + (to.y - from.y) * along }
      @add_dot(at, full_ink * darkness * length / F64(dots))
    }
  }
}

// A dot's ink is shared among the four nearest pixels.
fn Plate.add_dot(edit self, at: Point, ink: F64) {
  column = at.x.floor().to_int(0, size - 2) else return
  row = at.y.floor().to_int(0, size - 2) else return
  (right, down) = (at.x - F64(column), at.y - F64(row))
  pixel = row * size + column
  @ink[pixel] += (ink * (1.0 - right) * (1.0 - down)).to_int_clamped()
  @ink[pixel + 1] += (ink * right * (1.0 - down)).to_int_clamped()
  @ink[pixel + size] += (ink * (1.0 - right) * down).to_int_clamped()
  @ink[pixel + size + 1] += (ink * right * down).to_int_clamped()
}

// Blurring across and then down multiplies the ink by this. Dividing it out would round.
const blur_gain = 81.0

fn Plate.soften(edit self) {
  for step in [1, size] {
    sharp = copy @ink
    for pixel in 2 * step..sharp.size - 2 * step {
      near = sharp[pixel - step] + sharp[pixel + step]
      far = sharp[pixel - 2 * step] + sharp[pixel + 2 * step]
      @ink[pixel] = 3 * sharp[pixel] + 2 * near + far
    }
  }
}

// The ink that the average face leaves at a pixel, where a line's middle has about a third.
pub fn Plate.density(self, pixel: Int) -> F64 {
  if @faces == 0 { 0.0 } else { F64(@ink[pixel]) / F64(@faces) / (full_ink * blur_gain) }
}

pub fn Plates.difference(self, pixel: Int) -> F64 {
  @circled.density(pixel) - @rejected.density(pixel)
}
