// The tool in the baker's hand, and the stroke that it's making.
import ../blank { Zone, first_zone }
import ../mark { Mark }
import ../tool { Nib, Tool, Width }
import ../vector { Vector }
import ./studio

// A stroke keeps points that are at least this many cells apart, which steadies a shaky hand.
const point_spacing = 6.0

// `entered` is none until the pointer is off the ring. It follows every move, even one whose point
// isn't kept.
data Stroke { pointer: Int, points: List<Vector>, entered: Zone? } where points.size > 0

// A brush has to be wide to show how it swells.
table first_width(nib: Nib) -> Width {
  :line             => 11
  :brush or :eraser => 25
}

var chosen_nib = Nib.line
var widths = Map<Nib, Width>()
var is_mirrored = false
var stroke: Stroke? = none

pub live tool = Tool {
  nib: @chosen_nib,
  width: @widths.get(@chosen_nib) else first_width(@chosen_nib),
  is_mirrored: @is_mirrored,
}

pub live draft: Mark? =
  @stroke.map(it => Mark.drawn(@tool, it.points, studio.repeats, entered: it.entered))

pub fn pick_nib(nib: Nib) { @chosen_nib = nib }
pub fn set_width(width: Width) { @widths[@chosen_nib] = width }
pub fn toggle_symmetry() { @is_mirrored = not @is_mirrored }

// A second finger is ignored while the first is drawing.
pub fn press(pointer: Int, point: Vector) {
  if @stroke is some(held) and held.pointer != pointer { return }
  @stroke = Stroke { pointer, points: [point], entered: first_zone(point, point) }
}

// The last point follows the pointer, until it's far enough from the one before it to stay.
pub fn move(pointer: Int, point: Vector) {
  if edit @stroke is some(held) and held.pointer == pointer {
    count = held.points.size
    if held.entered is none { held.entered = first_zone(held.points[count - 1], point) }
    if count >= 2 and (held.points[count - 1] - held.points[count - 2]).length() < point_spacing {
      held.points.truncate(count - 1)
    }

    held.points.push(point)
  }
}

pub fn lift(pointer: Int) {
  if @stroke?.pointer != pointer { return }
  if @draft is some(drawn) { studio.add_mark(drawn) }
  @stroke = none
}

// A tablet cancels the touch of a resting palm, and the pen's stroke has to go on.
pub fn cancel(pointer: Int) {
  if @stroke?.pointer == pointer { drop_stroke() }
}

pub fn drop_stroke() { @stroke = none }
