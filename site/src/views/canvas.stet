// Every picture on the page is one of these canvases.
import browser
import ../drawing/anatomy { Expression }
import ../drawing/photographer
import ../drawing/portrait
import ../drawing/sitter { Sitter }
import ../rules/print { Print }

pub type Scene =
  | portrait(Sitter, Expression)
  | print(Sitter, Print)
  | photographer(Expression)
  | pixels(List<u8>)

// A square canvas that's painted again whenever its scene changes, or a restart of the browser's
// graphics has wiped it. `pixels` should be about twice the width that it's shown at, to look sharp
// on a dense screen. One with no label is only decoration.
pub view Canvas(scene: Scene, pixels: Int, label: Str? = none) {
  var surface: HTMLCanvasElement? = none
  var wipes = 0

  task repaint {
    restart on scene, @surface, @wipes

    if @surface?.get_context("2d") is some(pen) { paint(pen, F64(pixels), scene) }
  }

  <canvas
    width={pixels}
    height={pixels}
    role="img"
    aria-label={label}
    aria-hidden={label is none}
    on.mount={
      @surface = element
      element.on_contextrestored(_ => @wipes += 1)
    }
  ></canvas>
}

// The scene as a PNG, or none if the browser couldn't make one. It's painted afresh and in memory,
// since a canvas on the page may have been wiped.
pub fn png_of(scene: Scene, pixels: Int) -> Blob? {
  surface = document.create_element("canvas")
  surface.width = pixels
  surface.height = pixels
  pen = try surface.get_context("2d", will_read_frequently: true)
  paint(pen, F64(pixels), scene)

  // A canvas that has lost its graphics takes the paint, and stays transparent.
  if pen.get_image_data(0, 0, 1, 1).data.list()[3] == 0 { return none }
  await surface.blob("image/png")
}

fn paint(pen: CanvasRenderingContext2D, size: F64, scene: Scene) {
  pen.save()
  match scene {
    :portrait(sitter, expression) => portrait.paint(pen, size, sitter, expression)
    :print(sitter, printed) => {
      portrait.paint(pen, size, sitter, Expression(printed.face), untested: printed.untested)
    }
    :photographer(expression) => photographer.paint(pen, size, expression)
    :pixels(bytes) => {
      image = pen.create_image_data(size, size)
      image.data.update(data => data.copy_from(bytes))
      pen.put_image_data(image, 0, 0)
    }
  }

  pen.restore()
}
