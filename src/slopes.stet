// Which triangles are too thin to give a slope.
import ./gaps { Limits }
import ./triangle { Triangle }

part proofs/slopes

// A triangle's run in load is the longest line at one angle that fits in it, which is twice its
// area over its spread in angle. A slope by load takes a run of a twentieth of the limit.
pub spec fn has_run_in_load(triangle: Triangle, limits: Limits) -> Bool {
  20 * triangle.area() >= limits.load * angle_spread(triangle)
}

pub spec fn has_run_in_angle(triangle: Triangle, limits: Limits) -> Bool {
  20 * triangle.area() >= limits.angle * load_spread(triangle)
}

// The slopes by load and by angle, each of which is none if its run is too short.
pub fn sound_slopes(triangle: Triangle, limits: Limits) -> (F64?, F64?) {
  slopes = triangle.slopes()
  most = 20 * triangle.area()
  (
    if i128(limits.load) * angle_spread(triangle) <= most { slopes.per_load } else { none },
    if i128(limits.angle) * load_spread(triangle) <= most { slopes.per_angle } else { none },
  )
}

spec fn spread(a: Int, b: Int, c: Int) -> Int { max(a, max(b, c)) - min(a, min(b, c)) }

fn load_spread(triangle: Triangle) -> Int {
  claim result == spread(triangle.a.point.load, triangle.b.point.load, triangle.c.point.load)

  triangle.bounds().load_spread()
}

fn angle_spread(triangle: Triangle) -> Int {
  claim result == spread(triangle.a.point.angle, triangle.b.point.angle, triangle.c.point.angle)

  triangle.bounds().angle_spread()
}
