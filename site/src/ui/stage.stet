// Shows the cake being turned out.
import browser
import math { pi }
import ../ceremony { Pose }
import ../paint/pastry { base_share }
import ./easel { direction_of }
import ./scenery { Pen, flattening, plate_x, plate_y }
import ./sound

const cake_width = 620.0
const block_width = 700.0
const block_thickness = 96.0

pub data Props { cake: OffscreenCanvas, face: OffscreenCanvas, back: OffscreenCanvas }

// Plays the whole of it, with a sound for each knock.
pub fn perform(pen: Pen, props: Props) {
  start = await Window.next_frame()
  var shown = 0.0
  while shown < ceremony.duration {
    now = (await Window.next_frame() - start) / 1000.0
    if ceremony.knock_times.any(it => shown < it <= now) { sound.play_knock() }
    draw(pen, props, ceremony.pose_at(now))
    shown = now
  }
}

// Draws one moment.
pub fn draw(pen: Pen, props: Props, pose: Pose) {
  scenery.draw(pen)
  if pose.lifted > 0.0 { draw_cake(pen, props.cake) }
  if pose.lifted < 1.0 { draw_mold(pen, props, pose) }
}

fn draw_cake(pen: Pen, cake: OffscreenCanvas) {
  scenery.fill_shadow(pen, plate_x + 16.0, plate_y + 12.0, 330.0)
  (left, top) = (plate_x - cake_width / 2.0, plate_y - cake_width * base_share)
  pen.draw_image(cake, left, top, cake_width, cake_width)
}

fn draw_mold(pen: Pen, props: Props, pose: Pose) {
  angle = pose.turned * pi
  rise = angle.sin() * 70.0 + pose.lifted.powi(2) * 950.0 - pose.jolt * 16.0
  (width, height) = (block_width * angle.cos().abs(), block_width * flattening)

  // This is where the hidden face is, measured from the one that shows.
  behind_x = angle.sin() * angle.cos().sign() * block_thickness * 1.5
  behind_y = angle.cos().abs() * block_thickness

  pen.save()
  pen.translate(plate_x - behind_x / 2.0, plate_y - behind_y - rise)
  pen.rotate(pose.jolt * 0.012 - pose.lifted * 0.1)
  for layer in reverse 1..=24 {
    share = F64(layer) / 24.0
    pen.fill_style = "hsl(26 54% {33.0 - share * 11.0}%)"
    pen.begin_path()
    pen.round_rect(
      behind_x * share - width / 2.0,
      behind_y * share - height / 2.0,
      max(width, 8.0),
      height,
      90,
    )
    pen.fill()
  }

  showing = if pose.turned < 0.5 { props.face } else { props.back }
  pen.draw_image(showing, -width / 2.0, -height / 2.0, width, height)
  if pose.jolt > 0.0 { draw_ripple(pen, pose.jolt) }
  pen.restore()
}

fn draw_ripple(pen: Pen, jolt: F64) {
  radius = 190.0 - jolt * 150.0
  pen.stroke_style = "rgb(255 240 200 / {jolt})"
  pen.line_width = 8
  pen.begin_path()
  pen.ellipse(0, 0, radius, radius * flattening, 0, 0, 2.0 * pi)
  pen.stroke()
}

// The greeting goes in the sky, between the lanterns and the moon. A long one is written smaller.
pub fn write_greeting(pen: Pen, greeting: Str) {
  (largest_size, room) = (64.0, 700.0)
  pen.direction = direction_of(greeting)
  pen.font = greeting_font(largest_size)
  pen.font = greeting_font(largest_size * room / max(pen.measure_text(greeting).width, room))
  pen.text_align = :center
  pen.fill_style = "#fbe3a6"
  pen.fill_text(greeting, plate_x, 122)
}

fn greeting_font(size: F64) -> Text {
  "italic {size}px Palatino, Georgia, 'Liberation Serif', serif"
}
