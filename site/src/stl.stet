// Writes the mold as a binary STL, in millimeters.
import ./mold { Mold, microns_per_mm }
import ./solid { Point, triangle_count }

// A reader would take a file that began with "solid" for text.
const title = "Mooncake mold, in millimeters"
const title_size = 80
const triangle_size = 50

pub fn of(mold: Mold) -> List<u8> {
  claim result.size == 84 + 50 * triangle_count and result.size <= 40_000_000

  var bytes = List<u8>()
  bytes.reserve_exact(title_size + 4 + triangle_size * triangle_count)
  bytes.extend(title)
  bytes.grow_by(title_size - title.size, ' ')
  bytes.put_le32(triangle_count)
  for number in 0..triangle_count {
    face = solid.triangle(mold, number)
    normal = face.normal()
    put(edit bytes, normal, length_of(normal))
    for corner in [face.a, face.b, face.c] { put(edit bytes, corner, F64(microns_per_mm)) }
    bytes.put_le16(0)
  }

  bytes
}

fn put(edit bytes: List<u8>, point: Point, unit: F64) {
  for part in [point.x, point.y, point.z] { bytes.put_le32(F32(F64(part) / unit).bits()) }
}

fn length_of(point: Point) -> F64 {
  (F64(point.x).powi(2) + F64(point.y).powi(2) + F64(point.z).powi(2)).sqrt()
}
