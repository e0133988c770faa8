// What the tests do with a saved model. This reads the file alone, and shares nothing with its
// writer.
pub data Place { x: F64, y: F64, z: F64 }
Place is vector

pub data Facet { normal: Place, a: Place, b: Place, c: Place }

pub fn read_stl(bytes: [u8]) -> List<Facet> {
  count = Int(bytes.le32(80) else panic("an STL has a count"))
  if bytes.size != 84 + 50 * count or bytes.starts_with("solid") { panic("it isn't a binary STL") }
  List.filled_by(count, index => {
    at = 84 + 50 * index
    Facet {
      normal: place_at(bytes, at),
      a: place_at(bytes, at + 12),
      b: place_at(bytes, at + 24),
      c: place_at(bytes, at + 36),
    }
  })
}

fn place_at(bytes: [u8], at: Int) -> Place {
  Place { x: float_at(bytes, at), y: float_at(bytes, at + 4), z: float_at(bytes, at + 8) }
}

fn float_at(bytes: [u8], at: Int) -> F64 {
  F64(F32.from_bits(bytes.le32(at) else panic("the number is in the file")))
}

fn cross(u: Place, v: Place) -> Place {
  Place { x: u.y * v.z - u.z * v.y, y: u.z * v.x - u.x * v.z, z: u.x * v.y - u.y * v.x }
}

fn dot(u: Place, v: Place) -> F64 { u.x * v.x + u.y * v.y + u.z * v.z }

// The least and the greatest of each coordinate.
pub fn bounds(facets: [Facet]) -> (Place, Place) {
  var low = facets[0].a, high = facets[0].a
  for facet in facets {
    for at in [facet.a, facet.b, facet.c] {
      low = Place { x: min(low.x, at.x), y: min(low.y, at.y), z: min(low.z, at.z) }
      high = Place { x: max(high.x, at.x), y: max(high.y, at.y), z: max(high.z, at.z) }
    }
  }

  (low, high)
}

// This is negative if the facets face inward.
pub fn volume_in_ml(facets: [Facet]) -> F64 {
  facets.sum(it => dot(it.a, cross(it.b, it.c))) / 6000.0
}

// Whether it has an area, and its normal is the unit one that its corners give.
pub fn Facet.is_proper(self) -> Bool {
  across = cross(@b - @a, @c - @a)
  size = dot(across, across).sqrt()
  size > 0.01 and dot(across / size, @normal).is_near(1.0, 1e-4)
}

// Whether each edge is run along just once in each direction.
pub fn is_closed(facets: [Facet]) -> Bool {
  var ids = Map<(u64, u64, u64), Int>(), forward = List<Int>(), backward = List<Int>()
  for facet in facets {
    corners = [facet.a, facet.b, facet.c].map(at => {
      next = ids.size
      copy ids.get_or_insert((at.x.bits(), at.y.bits(), at.z.bits()), next)
    })

    for index, from in corners {
      to = corners[(index + 1) % 3]
      if from < to { forward.push((from << 32) | to) } else { backward.push((to << 32) | from) }
    }
  }

  forward.sort()
  backward.sort()
  for index in 1..forward.size {
    if forward[index] == forward[index - 1] { return false }
  }

  forward == backward
}

// Gives none unless the facet faces up, and is over this point.
pub fn Facet.height_at(self, x: F64, y: F64) -> F64? {
  (u, v, w) = (@b - @a, @c - @a, Place { x, y, z: 0.0 } - @a)
  area = cross(u, v).z
  if area <= 0.0 { return none }
  (to_b, to_c) = (cross(w, v).z / area, cross(u, w).z / area)

  // The corners have been rounded to 32 bits.
  if min(to_b, to_c) < -1e-4 or to_b + to_c > 1.0001 { return none }
  @a.z + to_b * u.z + to_c * v.z
}

pub fn height_at(facets: [Facet], x: F64, y: F64) -> F64 {
  facets.filter_map(it => it.height_at(x, y)).max() else panic("the block is under that point")
}
