// The cake on its plate, which shows after a knock on the mold.
import browser
import icons { Icon }
import storage
import unicode
import worker
import widgets/dialog
import widgets/toasts
import ../bench
import ../ceremony
import ./easel { sprite_of }
import ./scenery { Pen }
import ./sound
import ./stage { Props }
import ./studio
import ./working_copy { working_copy }

pub var is_open = false
var is_served = false
var weak_spots = 0

const longest_greeting = 48

live slot = storage.slot<Text>("greeting", "Happy Mid-Autumn", on.outside_change: @typed.adopt())

// The box keeps all that's typed, so that the baker can choose what to leave out.
live typed = working_copy<Text>(@slot)
live greeting: Text = cut_short(@typed.value)

fn cut_short(words: Str) -> Text { unicode.first_graphemes(words, longest_greeting) }

fn set_greeting(words: Str) { @typed.set_in_part(words, cut_short(words)) }

pub fn knock() {
  sound.wake()
  @is_served = false
  @weak_spots = 0
  @is_open = true
}

fn serve(canvas: HTMLCanvasElement) {
  pen = canvas.get_context("2d") else return
  scenery.draw(pen)
  baked = await bake()
  @weak_spots = baked.flaws.size
  props = Props {
    cake: sprite_of(baked.cake),
    face: sprite_of(baked.face),
    back: sprite_of(baked.back),
  }

  if not window.match_media("(prefers-reduced-motion: reduce)").matches {
    await perform(pen, props)
  }

  @is_served = true
  loop {
    written = @greeting
    stage.draw(pen, props, ceremony.pose_at(ceremony.duration))
    stage.write_greeting(pen, written)
    await until @greeting != written
  }
}

fn bake() -> bench.Baking {
  (design, limit) = (studio.shown, studio.limit)
  await worker.run(() => bench.bake(design, limit)) else bench.bake(design, limit)
}

fn perform(pen: Pen, props: Props) {
  start = await Window.next_frame()
  var shown = 0.0
  while shown < ceremony.duration {
    now = (await Window.next_frame() - start) / 1000.0
    if ceremony.knock_times.any(it => shown < it <= now) { sound.play_knock() }
    stage.draw(pen, props, ceremony.pose_at(now))
    shown = now
  }
}

fn save_picture() {
  canvas = document.element("canvas#table")
  match await canvas.blob("image/png") {
    some(picture) => Files.download(File([picture], "mooncake.png"))
    none => toasts.show("This browser couldn’t save the picture.", kind: :error)
  }
}

pub view Serving() {
  <dialog.Dialog class="serving" aria-label="Your mooncake" on.close={@is_open = false}>
    <canvas
      id="table"
      width={scenery.width}
      height={scenery.height}
      role="img"
      aria-label="A golden mooncake on a plate, under the full moon"
      on.mount={await serve(element)}
    ></canvas>
    <div class="controls">
      <label>
        "Greeting" <input dir="auto" value={@typed.value} on.input={set_greeting(value)}/>
      </label>
      <button autofocus on.click={@is_open = false}>"Back to the bench"</button>
      <button class="primary" disabled={not @is_served} on.click={await save_picture()}>
        <Icon name={icons.download}/>"Save the picture"
      </button>
    </div>
    <div role="status">
      if @greeting != @typed.value {
        <p class="warning">
          "A greeting holds {longest_greeting} characters, so the rest is left out of the picture."
        </p>
      }
    </div>
    if @weak_spots > 0 {
      <p class="warning">
        "The mold still has {@weak_spots.with_noun("weak spot")}, so a real cake might not come out this cleanly."
      </p>
    }
  </dialog.Dialog>
}
