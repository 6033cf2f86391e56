// Where each line of a face goes. The origin is the middle of the head, y runs down, and the head
// is about 100 units wide.
import math { pi, tau }
import ../rules/face { Face, Feature, feature_count, max_level }

// A face whose features run smoothly from -1 to 1, so that it can be caught between two levels.
pub data Expression { values: [F64; feature_count] }

pub fn Expression.new(shown: Face) -> Expression {
  var values = [0.0; feature_count]
  for i, level in shown.levels { values[i] = F64(level) / F64(max_level) }
  Expression { values }
}

pub fn Expression.value(self, feature: Feature) -> F64 { @values[Int(feature)] }

pub fn Expression.toward(self, target: Expression, fraction: F64) -> Expression {
  var values = @values
  for i, edit value in values { value += (target.values[i] - value) * fraction }
  Expression { values }
}

pub data Point { x: F64, y: F64 }

pub fn Point.turned(self, angle: F64, pivot: Point) -> Point {
  (x, y) = (@x - pivot.x, @y - pivot.y)
  Point {
    x: pivot.x + x * angle.cos() - y * angle.sin(),
    y: pivot.y + x * angle.sin() + y * angle.cos(),
  }
}

// The viewer's left is -1, and the right is 1.
pub const sides: [F64] = [-1.0, 1.0]

// The head turns about this point when it tilts.
pub const neck = Point { x: 0.0, y: 50.0 }

// Samples a curve as its parameter runs from -1 to 1.
pub fn curve(point_at: fn(F64) -> Point, steps: Size = 16) -> List<Point> {
  List.filled_by(steps + 1, step => point_at(2.0 * F64(step) / F64(steps) - 1.0))
}

pub fn ring(center: Point, radius: F64) -> List<Point> {
  curve(t => Point { x: center.x + radius * (t * pi).cos(), y: center.y + radius * (t * pi).sin() })
}

pub fn Expression.tilt_angle(self) -> F64 { @value(:tilt) * tau / 24.0 }

// The head narrows toward the chin, which drops as the mouth opens.
pub fn Expression.head(self) -> List<Point> {
  chin = 60.0 + 0.3 * @mouth_gap()
  curve(steps: 48, t => {
    (across, down) = ((t * pi).sin(), (t * pi).cos())
    if down > 0.0 {
      Point { x: 51.0 * across * (1.0 - 0.1 * down * down), y: chin * down }
    } else {
      Point { x: 51.0 * across, y: 60.0 * down }
    }
  })
}

// This runs from the nose to the temple.
pub fn Expression.brow(self, side: F64) -> List<Point> {
  height = -25.0 - 7.0 * @value(:brow_height)
  curve(t => Point {
    x: side * (22.0 + 12.5 * t),
    y: height + 5.0 * @value(:brow_slant) * t - 2.8 * (1.0 - t * t) + 0.8 * t,
  })
}

// An eye or a mouth. Both edges run from left to right, and they meet at the ends.
pub data Opening { upper: List<Point>, lower: List<Point> }

pub fn Opening.outline(self) -> List<Point> { @upper + @lower.reversed() }

fn eye_center(side: F64) -> Point { Point { x: side * 21.5, y: -3.0 } }

pub fn Expression.eye(self, side: F64) -> Opening {
  center = eye_center(side)
  (above, below) = (6.4 + 5.2 * @value(:eyes), 5.0 + 2.2 * @value(:eyes))
  Opening {
    upper: curve(t => Point {
      x: center.x + 12.0 * t,
      y: center.y - above * (1.0 - t * t).pow(0.7),
    }),
    lower: curve(t => Point {
      x: center.x + 12.0 * t,
      y: center.y + below * (1.0 - t * t).pow(0.8),
    }),
  }
}

pub fn Expression.pupil(self, side: F64) -> Point {
  center = eye_center(side)
  Point { x: center.x + 6.0 * @value(:gaze), y: center.y - 0.3 }
}

pub fn cheek(side: F64) -> Point { Point { x: side * 31.0, y: 17.0 } }

pub fn nose() -> List<Point> {
  curve(t => Point { x: 6.5 * t, y: 15.0 + 3.5 * (1.0 - t * t) })
}

// Above rest the lips part. Below it they purse, which narrows the mouth.
fn Expression.mouth_gap(self) -> F64 { 15.0 * max(@value(:lips), 0.0) }

pub fn Expression.mouth(self) -> Opening {
  Opening {
    upper: curve(t => @lip_point(t, -0.25 * @mouth_gap())),
    lower: curve(t => @lip_point(t, 0.75 * @mouth_gap())),
  }
}

fn Expression.lip_point(self, t: F64, drop: F64) -> Point {
  (smile, smirk) = (@value(:smile), @value(:smirk))
  half_width = 18.0 + 3.0 * smile + 8.0 * min(@value(:lips), 0.0)
  Point {
    x: half_width * t + 6.0 * smirk,
    y: 34.0 - 10.0 * smile * (t * t - 0.45) - 4.5 * smirk * t + drop * (1.0 - t * t).pow(0.7),
  }
}
