// The tables that the scenes of several files share.

pub const small_table = """
  test,load,angle,force
  a,10,0,0
  b,20,0,50
  c,10,4,100
  """

// One sweep in load and one in angle, with nothing tested between them.
pub const l_shaped_table = """
  test,load,angle,force
  A,10000,0,0
  B,20000,0,0
  C,30000,0,0
  D,40000,0,0
  E,10000,4,6000
  F,10000,8,8000
  G,10000,12,8500
  """

// Three set points, each run two or three times.
pub const repeats_table = """
  test,load,angle,force
  A1,1000,0,90
  A2,1000,0,100
  A3,1000,0,140
  B1,1960,0,200
  B2,2040,0,220
  C1,1000,1.8,480
  C2,1000,2.2,540
  """

// A campaign that steers one way, with one test at a negative angle.
pub const one_negative_table = """
  test,load,angle,force
  A,1000,0,0
  B,2000,0,0
  C,1000,8,1000
  P,1000,-2,-300
  """

// One cell of a perfect grid. Its tests are on one circle, and its two triangles are the same size.
pub fn grid_cell_table(is_reversed: Bool) -> Text {
  var rows: List<Text> = ["A,1000,0,0", "B,2000,0,0", "C,1000,4,800", "D,2000,4,1400"]
  if is_reversed { rows.reverse() }
  "test,load,angle,force\n{rows.join("\n")}"
}
