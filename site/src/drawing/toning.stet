// Turns plates into pixels, each of which is four bytes for red, green, blue and opacity.
import ./plate { Plate, Plates }

type Color = [F64; 3]

const black: Color = [9.0, 6.0, 6.0]
const ghost: Color = [72.0, 62.0, 57.0]
pub const red: Color = [255.0, 112.0, 84.0]
pub const blue: Color = [120.0, 178.0, 232.0]

// A pile of faces, glowing in one color.
pub fn average(pile: Plate, glow: Color) -> List<u8> {
  pixels(pixel => mix(black, glow, saturate(6.0 * pile.density(pixel))))
}

// This is red where the circled faces have more ink, and blue where the rejected ones do. Under
// that is a gray ghost of the face, to find one's way by.
pub fn difference(plates: Plates) -> List<u8> {
  // Noise shrinks with the square root of the faces. Making up for that keeps the grain steady, so
  // what she really wants grows brighter with each sheet.
  gain = 2.4 * F64(plates.circled.faces).sqrt()
  pixels(pixel => {
    excess = gain * plates.difference(pixel)
    under = mix(black, ghost, saturate(5.0 * plates.rejected.density(pixel)))
    mix(under, if excess > 0.0 { red } else { blue }, saturate(excess.abs().pow(1.5)))
  })
}

// Like film, this darkens quickly at first and never passes 1.
fn saturate(light: F64) -> F64 { 1.0 - (-light).exp() }

fn mix(from: Color, to: Color, fraction: F64) -> Color {
  var mixed = from
  for i, edit channel in mixed { channel += (to[i] - channel) * fraction }
  mixed
}

fn pixels(color_at: fn(Int) -> Color) -> List<u8> {
  var bytes = List<u8>()
  for pixel in 0..plate.size * plate.size {
    for channel in color_at(pixel) { bytes.push(u8(channel.to_int_clamped(0, 255))) }
    bytes.push(255)
  }

  bytes
}
