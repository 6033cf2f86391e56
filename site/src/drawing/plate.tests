import ../rules/face { posed }
import ../rules/helpers { likes_smile, sheet_of, smiles }

fn mouth_corner(smile: face.Level) -> Int {
  pixel_at(Expression(posed([(:smile, smile)])).mouth().upper[1])
}

test "subtracting leaves the circled mouth, and takes away the rejected one" {
  plates = expose([sheet_of(likes_smile(8), smiles([-8, 8, -8, -8]))])
  expect plates.circled.faces == 6 and plates.rejected.faces == 18
  expect plates.difference(mouth_corner(8)) > 0.2
  expect plates.difference(mouth_corner(-8)) < -0.2
}

test "what never varied cancels exactly" {
  plates = expose([sheet_of(likes_smile(8), smiles([-8, 8, 3, 0]))])
  brow = pixel_at(Expression(Face {}).brow(1.0)[8])
  expect plates.circled.density(brow) > 0.2
  for pixel in 0..pixel_at(Point { x: 0.0, y: 20.0 }) { expect plates.difference(pixel) == 0.0 }
}

test "a feature that was only posed differently on each sheet cancels too" (poses: [Face; 3]) {
  sheets = poses.map(pose => {
    faces = [-8, 8, 3, 0].map(smile => {
      var shown = pose
      shown.set(:smile, smile)
      shown
    })

    sheet_of(likes_smile(8), faces)
  })

  plates = expose(sheets)
  for pixel in 0..pixel_at(Point { x: 0.0, y: 10.0 }) { expect plates.difference(pixel) == 0.0 }
}

test "each sheet of a whole roll leaves its own ink, whatever came before it" {
  sheets = List.filled_by(8, i => sheet_of(likes_smile(8), smiles([i - 10, i + 2, -i])))
  (together, apart) = (expose(sheets), sheets.map(judged => expose([judged])))
  expect together.circled.faces == 48 and together.rejected.faces == 144
  for pixel in 0..size * size {
    expect together.circled.ink[pixel] == apart.sum(plates => plates.circled.ink[pixel])
    expect together.rejected.ink[pixel] == apart.sum(plates => plates.rejected.ink[pixel])
  }
}

test "a plate with no faces is blank" {
  plates = expose([])
  for pixel in 0..size * size { expect plates.difference(pixel) == 0.0 }
}
