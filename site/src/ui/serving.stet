// The cake on its plate, which shows after a knock on the mold.
import browser
import icons { Icon }
import worker
import widgets/dialog
import ../bench
import ../ceremony
import ./easel { sprite_of }
import ./gift
import ./greeting { GreetingBox, GreetingWarning }
import ./scenery
import ./sound
import ./stage { Props }
import ./studio

pub var is_open = false
var is_served = false
var weak_spots = 0

pub fn knock() {
  sound.wake()
  @is_served = false
  @weak_spots = 0
  @is_open = true
}

fn serve(canvas: HTMLCanvasElement) {
  pen = canvas.get_context("2d") else return
  scenery.draw(pen)
  baked = await bake()
  @weak_spots = baked.flaws.size
  props = Props {
    cake: sprite_of(baked.cake),
    face: sprite_of(baked.face),
    back: sprite_of(baked.back),
  }

  if not window.match_media("(prefers-reduced-motion: reduce)").matches {
    await stage.perform(pen, props)
  }

  @is_served = true
  loop {
    written = greeting.wording
    stage.draw(pen, props, ceremony.pose_at(ceremony.duration))
    stage.write_greeting(pen, written)
    await until greeting.wording != written
  }
}

fn bake() -> bench.Baking {
  (design, limit) = (studio.shown, studio.limit)
  await worker.run(() => bench.bake(design, limit)) else bench.bake(design, limit)
}

pub view Serving() {
  <dialog.Dialog class="serving" aria-label="Your mooncake" on.close={@is_open = false}>
    <canvas
      id="table"
      width={scenery.width}
      height={scenery.height}
      role="img"
      aria-label="A golden mooncake on a plate, under the full moon"
      on.mount={await serve(element)}
    ></canvas>
    <div class="controls">
      <GreetingBox/>
      <button autofocus on.click={@is_open = false}>"Back to the bench"</button>
      <button
        class="primary"
        disabled={not @is_served}
        on.click={await gift.save_picture(document.element("canvas#table"))}
      >
        <Icon name={icons.download}/>"Save the picture"
      </button>
    </div>
    <GreetingWarning/>
    if @weak_spots > 0 {
      <p class="warning">
        "The mold still has {@weak_spots.with_noun("weak spot")}, so a real cake might not come out this cleanly."
      </p>
    }
  </dialog.Dialog>
}
