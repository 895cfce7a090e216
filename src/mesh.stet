// A planar graph whose edges can be added and removed in constant time. It's Guibas and Stolfi's
// edge structure, without the dual graph.
import ./plane { Point }

// One direction of an edge. The two directions are stored side by side.
pub data Edge { id: Size }

// The edges that leave one point form a ring.
data Links { origin: Point, counterclockwise: Edge, clockwise: Edge }

pub type Mesh { links: List<Links> = [], removed: List<Edge> = [] }

pub fn Mesh.new() -> Mesh { Mesh {} }

pub fn Edge.reversed(self) -> Edge { Edge { id: @id ^ 1 } }

pub fn Mesh.origin(self, edge: Edge) -> Point { @links[edge.id].origin }

pub fn Mesh.destination(self, edge: Edge) -> Point { @origin(edge.reversed()) }

// These two return the next edge that leaves the same origin.
pub fn Mesh.counterclockwise(self, edge: Edge) -> Edge { @links[edge.id].counterclockwise }

pub fn Mesh.clockwise(self, edge: Edge) -> Edge { @links[edge.id].clockwise }

// The next edge around the face on this one's left.
pub fn Mesh.next_in_face(self, edge: Edge) -> Edge { @clockwise(edge.reversed()) }

// Adds an edge that isn't linked to any other.
pub fn Mesh.add(edit self, from: Point, to: Point) -> Edge {
  edge = @removed.pop() else Edge { id: @links.size }
  for (side, origin) in [(edge, from), (edge.reversed(), to)] {
    links = Links { origin, counterclockwise: side, clockwise: side }
    if side.id == @links.size { @links.push(links) } else { @links[side.id] = links }
  }

  edge
}

// Joins the rings of a and b, or splits their ring if it's the same one.
pub fn Mesh.splice(edit self, a: Edge, b: Edge) {
  after_a = @counterclockwise(a)
  after_b = @counterclockwise(b)
  @links[a.id].counterclockwise = after_b
  @links[b.id].counterclockwise = after_a
  @links[after_b.id].clockwise = a
  @links[after_a.id].clockwise = b
}

// Adds an edge from the end of a to the start of b, so that all three have one face on their left.
pub fn Mesh.connect(edit self, a: Edge, b: Edge) -> Edge {
  edge = @add(@destination(a), @origin(b))
  @splice(edge, @next_in_face(a))
  @splice(edge.reversed(), b)
  edge
}

pub fn Mesh.remove(edit self, edge: Edge) {
  @splice(edge, @clockwise(edge))
  @splice(edge.reversed(), @clockwise(edge.reversed()))
  @removed.push(edge)
}

// The corners of each face that has three sides. A removed edge is alone in a face with two.
pub fn Mesh.three_sided_faces(self) -> List<(Point, Point, Point)> {
  var faces = List<(Point, Point, Point)>()
  for id in 0..@links.size {
    first = Edge { id }
    second = @next_in_face(first)
    third = @next_in_face(second)
    if @next_in_face(third) == first and id < second.id and id < third.id {
      faces.push((@origin(first), @origin(second), @origin(third)))
    }
  }

  faces
}
