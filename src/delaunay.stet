// Joins points into their Delaunay triangles, which avoid thin shapes wherever they can. This is
// Guibas and Stolfi's divide and conquer, which takes n log n steps even for long rows of points on
// one line, as a test rig's sweeps are.
import ./mesh { Edge, Mesh }
import ./plane { Point, signed_area }
import ./scale { Scale }

// Two edges on the outline of a finished part: the one that leaves its first point
// counterclockwise, and the one that leaves its last point clockwise.
data Outline { from_first: Edge, from_last: Edge }

// Each triangle's corners go counterclockwise. The order of `points` makes no difference.
pub fn triangulate(points: Set<Point>, scale: Scale) -> List<(Point, Point, Point)> {
  if points.size < 3 { return [] }
  var mesh = Mesh()
  _ = build(edit mesh, scale, points.keys().sorted_by(point => (point.load, point.angle)))

  // If the whole outline has three sides, the face outside it does too, but it goes clockwise.
  mesh.three_sided_faces().filter(((a, b, c)) => signed_area(a, b, c) > 0)
}

fn build(edit mesh: Mesh, scale: Scale, sorted: [Point]) -> Outline {
  require sorted.size >= 2
  decreases sorted.size

  match sorted {
    [a, b] => {
      edge = mesh.add(a, b)
      Outline { from_first: edge, from_last: edge.reversed() }
    }
    [a, b, c] => build_three(edit mesh, a, b, c)
    else => {
      left = build(edit mesh, scale, sorted[..sorted.size / 2])
      right = build(edit mesh, scale, sorted[sorted.size / 2..])
      merge(edit mesh, scale, left, right)
    }
  }
}

fn build_three(edit mesh: Mesh, a: Point, b: Point, c: Point) -> Outline {
  first = mesh.add(a, b)
  second = mesh.add(b, c)
  mesh.splice(first.reversed(), second)

  area = signed_area(a, b, c)
  if area != 0 {
    third = mesh.connect(second, first)
    if area < 0 {
      return Outline { from_first: third.reversed(), from_last: third }
    }
  }

  Outline { from_first: first, from_last: second.reversed() }
}

// Stitches two parts together from the bottom up. `base` is the latest stitch, from right to left.
fn merge(edit mesh: Mesh, scale: Scale, left: Outline, right: Outline) -> Outline {
  var base = connect_bottoms(edit mesh, left, right)
  var outline = Outline { from_first: left.from_first, from_last: right.from_last }
  if mesh.destination(base) == mesh.origin(left.from_first) { outline.from_first = base.reversed() }
  if mesh.origin(base) == mesh.origin(right.from_last) { outline.from_last = base }

  loop {
    on_left = candidate(edit mesh, scale, base, base.reversed(), Mesh.counterclockwise)
    on_right = candidate(edit mesh, scale, base, base, Mesh.clockwise)
    if on_right is some(edge) and not is_beaten(mesh, scale, base, edge, on_left) {
      base = mesh.connect(edge, base.reversed())
    } else if on_left is some(edge) {
      base = mesh.connect(base.reversed(), edge.reversed())
    } else {
      return outline
    }
  }
}

// Adds the edge that has both parts above it.
fn connect_bottoms(edit mesh: Mesh, left: Outline, right: Outline) -> Edge {
  var on_left = left.from_last, on_right = right.from_first
  loop {
    if side_of(mesh, on_left, mesh.origin(on_right)) > 0 {
      on_left = mesh.next_in_face(on_left)
    } else if side_of(mesh, on_right, mesh.origin(on_left)) < 0 {
      on_right = mesh.counterclockwise(on_right.reversed())
    } else {
      return mesh.connect(on_right.reversed(), on_left)
    }
  }
}

// Turns from `start` around one end of `base`, to find the edge that could form the next triangle.
// It removes the edges on the way that are no longer Delaunay.
fn candidate(
  edit mesh: Mesh,
  scale: Scale,
  base: Edge,
  start: Edge,
  turn: fn(Mesh, Edge) -> Edge,
) -> Edge? {
  loop {
    edge = turn(mesh, start)
    if side_of(mesh, base, mesh.destination(edge)) >= 0 { return none }
    if not is_beaten(mesh, scale, base, edge, turn(mesh, edge)) { return edge }
    mesh.remove(edge)
  }
}

// Whether `rival` ends inside the circle through `base` and the end of `edge`.
fn is_beaten(mesh: Mesh, scale: Scale, base: Edge, edge: Edge, rival: Edge?) -> Bool {
  tip = mesh.destination(rival else return false)
  scale.is_in_circle(mesh.destination(base), mesh.origin(base), mesh.destination(edge), tip)
}

// Positive on the edge's left, and negative on its right.
fn side_of(mesh: Mesh, edge: Edge, point: Point) -> i128 {
  signed_area(mesh.origin(edge), mesh.destination(edge), point)
}
