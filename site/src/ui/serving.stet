// The cake on its plate, which shows after a knock on the mold.
import browser
import widgets/dialog
import ../bench
import ../paint/pastry { base_share }
import ./easel { sprite_of }
import ./preview
import ./scenery { plate_x, plate_y }
import ./studio

const cake_width = 620.0

pub var is_open = false

pub fn knock() { @is_open = true }

fn serve(canvas: HTMLCanvasElement) {
  pen = canvas.get_context("2d") else return
  cake = sprite_of(bench.bake(studio.current))
  scenery.draw(pen)
  scenery.fill_shadow(pen, plate_x + 16.0, plate_y + 12.0, 330.0)
  pen.draw_image(
    cake,
    plate_x - cake_width / 2.0,
    plate_y - cake_width * base_share,
    cake_width,
    cake_width,
  )
}

pub view Serving() {
  <dialog.Dialog class="serving" aria-label="Your mooncake" on.close={@is_open = false}>
    <canvas
      id="table"
      width={scenery.width}
      height={scenery.height}
      role="img"
      aria-label="A golden mooncake on a plate, under the full moon"
      on.mount={serve(element)}
    ></canvas>
    <div class="controls">
      <button class="ghost" on.click={@is_open = false}>"Back to the bench"</button>
    </div>
    if preview.flaws_found is some(found) and not found.is_empty() {
      <p class="warning">
        "The mold still has {found.size.with_noun("weak spot")}, so a real cake might not come out this cleanly."
      </p>
    }
  </dialog.Dialog>
}
