// The photographer herself, in her beret and spectacles.
import browser
import ./anatomy { Expression, Point, sides }
import ./brush { fill_path, stroke }
import ./portrait
import ./sitter { Sitter }

const herself = Sitter {
  skin: :olive,
  hairstyle: :bob,
  hair: "#8d8a90",
  iris: "#4a2c17",
  sweater: "#17151a",
}

pub fn paint(pen: CanvasRenderingContext2D, size: F64, expression: Expression) {
  portrait.paint(pen, size, herself, expression)
  portrait.tilted(pen, expression, () => {
    fill_path(
      pen,
      "M-58 -36 C-92 -52 -48 -84 6 -80 L8 -87 H14 L13 -79 C50 -76 66 -58 50 -46 C20 -58 -26 -54 -58 -36 Z",
      "#c2302a",
    )
    for side in sides {
      stroke(pen, anatomy.ring(Point { x: side * 22.0, y: -2.0 }, 17.0), "#17151a", 3.4)
    }

    stroke(pen, [Point { x: -5.0, y: -5.0 }, Point { x: 5.0, y: -5.0 }], "#17151a", 3.4)
  })
}
