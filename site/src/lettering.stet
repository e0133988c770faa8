// Lays typed lettering out in the emblem.
import unicode
import ./grid { Coordinate, Grid, center_of }
import ./narrow { Limit }
import ./plan { Material }
import ./runs { Run }

// Lettering is fitted to a circle of this radius, which leaves sound wood inside the ring.
pub const radius = 120.0

// Whatever strays further than this is cut off, so that lettering stays in the emblem.
const furthest = 130.0

// A repair would run smaller letters together. The height is that of a capital H, in cells.
pub fn is_legible(capital_height: F64, limit: Limit) -> Bool { capital_height >= F64(5 * limit) }

// Each word gets a line, and a hyphen ends one too. A phrase of four Chinese characters is set in a
// square, as on most mooncakes.
pub fn lines_of(text: Str) -> List<Str> {
  words = unicode.words(text)
  if words is [word]
      and word.char_count() == 4
      and word.chars.all(it => it is '\u{4e00}'..='\u{9fff}') {
    return [word[..word.size / 2], word[word.size / 2..]]
  }

  words.flat_map(word => parted_after_hyphens(word))
}

// The last of these is the wide one that Chinese and Japanese keyboards type.
fn is_hyphen(char: Char) -> Bool { char is '-' | '\u{2010}' | '\u{2011}' | '\u{ff0d}' }

fn parted_after_hyphens(word: Str) -> List<Str> {
  var parts = List<Str>(), start = 0, end = 0
  for char in word.chars {
    end += char.utf8_size()
    if is_hyphen(char) or end == word.size {
      parts.push(word[start..end])
      start = end
    }
  }

  parts
}

pub fn traced(is_inked: pure fn(Coordinate, Coordinate) -> Bool) -> List<Run> {
  lettered = Grid.filled_by((x, y) => {
    if is_inked(x, y) and center_of(x, y).length() <= furthest {
      Material.groove
    } else {
      Material.wood
    }
  })

  runs.between(Grid.filled(Material.wood), lettered)
}

expect lines_of(" For  Mei ") == ["For", "Mei"]
expect lines_of("花好月圆") == ["花好", "月圆"]
expect lines_of("Moon") == ["Moon"]
expect lines_of("中秋\u{3000}快乐") == ["中秋", "快乐"]
expect lines_of("花好月圆\u{3000}") == ["花好", "月圆"]
expect lines_of("Happy Mid-Autumn") == ["Happy", "Mid-", "Autumn"]
expect lines_of("  ").is_empty()
expect is_legible(35.0, 7) and not is_legible(34.9, 7)
