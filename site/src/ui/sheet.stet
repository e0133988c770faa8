// The paper that the baker draws on.
import math { pi }
import ../blank { outer_radius, ring_radius }
import ../grid { cells_across }
import ../vector { Vector }
import ./easel { Easel }
import ./hand
import ./preview
import ./studio

fn point_of(event: PointerEvent) -> Vector {
  Vector { x: event.x / event.width - 0.5, y: event.y / event.height - 0.5 } * F64(cells_across)
}

pub view Sheet() {
  var cursor: Vector? = none

  <div
    class="sheet"
    on.pointerdown={if event.button == 0 { hand.press(event.id, point_of(event)) }}
    on.pointermove={
      @cursor = point_of(event)
      hand.move(event.id, point_of(event))
    }
    on.pointerup={hand.lift(event.id)}
    on.pointercancel={hand.cancel(event.id)}
    on.pointerleave={@cursor = none}
  >
    <Easel id="paper" size={cells_across} image={preview.paper} aria-label="Your drawing"/>
    <svg
      viewBox="{-cells_across / 2} {-cells_across / 2} {cells_across} {cells_across}"
      aria-hidden="true"
    >
      <Guides/>
      if @cursor is some(point) {
        <circle class="cursor" cx={point.x} cy={point.y} r={F64(hand.tool.width) / 2.0}/>
      }
    </svg>
  </div>
}

view Guides() {
  half_section = pi / F64(studio.repeats)
  inner = Vector.polar(half_section, ring_radius)
  outer = Vector.polar(half_section, outer_radius)

  <path
    class="section"
    d="M {-inner.x} {inner.y} {arc_to(inner)} L {outer.x} {outer.y} {arc_to(Vector { ..outer, x: -outer.x })} Z"
  />
  if hand.tool.is_mirrored { <line class="axis" y1={-outer_radius} y2={ring_radius}/> }
  if hand.draft is none {
    if studio.shown.emblem.is_empty() { <text y="6">"Draw an emblem here"</text> }
    if studio.shown.border.is_empty() {
      <text y="-208">"Draw one"</text>
      <text y="-186">"section"</text>
    }
  }
}

// Part of an SVG path, which goes over the top of the mold from one side to this point on the
// other.
fn arc_to(point: Vector) -> Text {
  sweep = if point.x > 0.0 { 1 } else { 0 }
  "A {point.length()} {point.length()} 0 0 {sweep} {point.x} {point.y}"
}
