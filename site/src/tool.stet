// What the baker draws with.
import json { Json }
import ./plan { Material }

pub table Nib | label: Str | leaves: Material {
  line        | "Line"     | :groove
  brush       | "Brush"    | :groove
  eraser      | "Eraser"   | :wood
}

pub Nib is Json

// These are in cells.
pub const thinnest = 3
pub const widest = 39

pub type Width = Int where thinnest <= it <= widest

pub data Tool { nib: Nib, width: Width, is_mirrored: Bool = false }
pub Tool is Json

// With Symmetry, a mark is the half that was drawn and that half's reflection.
pub type Half = drawn | reflected

pub fn Tool.halves(self) -> List<Half> {
  if @is_mirrored { [:drawn, :reflected] } else { [:drawn] }
}

// Bolder and Finer each nudge a zone's marks, by adding this many cells to their width.
pub table Nudge | label: Str | cells: Int {
  bolder        | "Bolder"   | 2
  finer         | "Finer"    | -2
}

pub fn Tool.nudged(self, nudge: Nudge) -> Tool {
  claim result.nib == @nib and result.is_mirrored == @is_mirrored

  // That's 0.4 mm at a time, from 0.6 mm to 7.8 mm.
  claim result.width == match nudge {
    _ if @nib == :eraser => @width
    :bolder => min(@width + 2, 39)
    :finer => max(@width - 2, 3)
  }

  if @nib == :eraser { return self }
  Tool { ..self, width: (@width + nudge.cells).clamp(thinnest, widest) }
}
