import browser
import ../paint/pixels { Picture }
import ../writing

pub fn image_of(picture: Picture) -> ImageData {
  ImageData(Uint8ClampedArray(picture.bytes), picture.width)
}

// A picture in a form that can be scaled and drawn over others.
pub fn sprite_of(picture: Picture) -> OffscreenCanvas {
  sprite = OffscreenCanvas(picture.width, picture.width)
  sprite.get_context("2d")?.put_image_data(image_of(picture), 0, 0)
  sprite
}

// The way that a pen has to write this text.
pub fn direction_of(text: Str) -> CanvasDirection {
  if writing.runs_leftward(text) { :rtl } else { :ltr }
}

// A canvas that shows a picture, and follows it as it changes.
pub view Easel(size: Int, image: ImageData?, ...canvas) {
  var pen: CanvasRenderingContext2D? = none

  task repaint {
    run while @pen is not none
    restart on image

    if image is some(ready) { @pen?.put_image_data(ready, 0, 0) }
  }

  <canvas
    width={size}
    height={size}
    role="img"
    on.mount={@pen = element.get_context("2d")}
    ...
  ></canvas>
}
