// Answers with --mirror.
import server/scenarios { server_log }
import ../main { send, spans, steps, with_server }
import ./tables { one_negative_table, repeats_table }

with scenarios

// A campaign that steers one way, with a stray test at 9 degrees.
const one_way_table = """
  test,load,angle,force
  A,1000,0,0
  B,2000,0,0
  C,1000,2,400
  D,2000,3,900
  E,1500,9,1000
  """

test "a negative angle gets its twin's answer turned over, in its place in the batch" {
  with_server(one_way_table, [spans("1500", "4"), "--mirror"], () => {
    expect server_log(0).join("\n").contains("tests: 5, triangles: 2, gaps: 1")
    expect send("simulator", "ask 7\n1500 -2\n1500 2\n1500 -x\n1250 -0.5\n1250 -0\n").lines() == [
      "answers 7",
      "mirrored blended -500 -0.2 300 B C D",
      "blended 500 0.2 300 B C D",
      "invalid",
      "mirrored blended -100 0 200 A B C",
      "blended 0 0 200 A B C",
    ]
  })
}

test "a measurement is mirrored, with or without slopes" {
  with_server(one_way_table, [spans("1500", "4"), "--mirror"], () => {
    expect send("simulator", "ask 7\n1000 -2\n1500 -9\n")
      == "answers 7\nmirrored measured -400 -0.2 300 C B D\nmirrored measured -1000 - - E\n"
  })
}

test "where the twin is outside, its nearest point is offered, turned over" {
  with_server(one_way_table, [spans("1500", "4"), "--mirror"], () => {
    expect send("simulator", "ask 7\n900 -1\n1500 -8\n1500 -3\n")
      == "answers 7\noutside 1000 -1\noutside 1500 -9\noutside 1529.411764 -2.529411\n"
  })
}

test "a withheld slope is still a dash when it's mirrored" {
  with_server(one_way_table, [spans("30000", "4"), "--mirror"], () => {
    expect send("simulator", "ask 7\n1500 -2\n") == "answers 7\nmirrored blended -500 - 300 B C D\n"
  })
}

test "nothing is blended between a test and a mirror image" {
  from_two_degrees_table = "test,load,angle,force\nF,1000,2,400\nG,2000,2,300\nH,1000,4,700"
  with_server(from_two_degrees_table, [spans("1500", "10"), "--mirror"], () => {
    expect send("simulator", "ask 7\n1250 -2.5\n1250 -1\n1250 0\n")
      == "answers 7\nmirrored blended -450 0.1 150 F G H\noutside 1250 -2\noutside 1250 2\n"
  })
}

test "if the rig just missed 0, there's no force between its tests and their images" {
  missed_zero_table = "test,load,angle,force\nA,20000,0.02,50\nB,30000,0.02,70\nC,20000,2,5000"
  with_server(missed_zero_table, [spans("15000", "3"), "--mirror"], () => {
    expect send("simulator", "ask 7\n25000 0\n25000 -0.01\n25000 -0.02\n").lines() == [
      "answers 7",
      "outside 25000 0.02",
      "outside 25000 -0.02",
      "mirrored blended -60 -0.002 2500 A B C",
    ]
  })
}

test "a repeated point is mirrored by its middle test, and beside it by its pool's mean" {
  repeated_point_table = """
    test,load,angle,force
    A,1000,0,0
    B,2000,0,0
    C1,1000,2,380
    C2,1000,2,400
    C3,1000,2,480
    """

  with_server(repeated_point_table, [spans("1500", "3"), steps("1000", "2"), "--mirror"], () => {
    expect send("simulator", "ask 7\n1000 -2\n1000 -1\n").lines() == [
      "answers 7",
      "mirrored measured -400 0 200 C2 A B",
      "mirrored pooled -210 0 210 1000@0 1000@2 2000@0",
    ]
  })
}

test "a pooled answer is mirrored under its pools' own names, and no pool is added" {
  with_server(repeats_table, [spans("1040", "3"), steps("1000", "2"), "--mirror"], () => {
    expect send("simulator", "ask 7\n1250 0\n1250 -0.000001\n3000 -0.000001\n").lines() == [
      "answers 7",
      "pooled 135 0.1 200 1000@0 1000@2 2000@0",
      "mirrored pooled -135.0002 -0.1 200 1000@0 1000@2 2000@0",
      "outside 2040 0",
    ]
    expect send("engineer", "pool 7 1000@-2 0") == "error 7 no such pool\n"
  })
}

test "without the flag, nothing is mirrored" {
  with_server(one_way_table, [spans("1500", "4")], () => {
    expect send("simulator", "ask 7\n1500 -2\n") == "answers 7\noutside 1500 0\n"
  })
}

// Most of these were steered to negative angles, and the tire isn't symmetric.
const two_way_table = """
  test,load,angle,force
  A,1000,1,100
  B,2000,1,100
  C,1000,-1,-300
  D,2000,-1,-300
  E,1000,-4,-900
  F,3000,-4,-900
  """

test "a test at a negative angle is returned, whether or not its twin has a force" {
  with_server(two_way_table, [spans("2000", "3"), "--mirror"], () => {
    expect send("simulator", "ask 7\n1000 -1\n1000 -4\n")
      == "answers 7\nmeasured -300 0 200 C D E\nmeasured -900 0 200 E D F\n"
  })
}

test "between tests at negative angles, a point gets their blend, whatever its twin gets" {
  with_server(two_way_table, [spans("2000", "3"), "--mirror"], () => {
    expect send("simulator", "ask 7\n1100 -0.9\n1100 -2\n")
      == "answers 7\nblended -280 0 200 B C D\nblended -500 0 200 C D E\n"
  })
}

test "a nearest point isn't turned over to where there's no answer" {
  // The twin's nearest point is near F, and nothing was tested opposite that.
  with_server(two_way_table, [spans("2000", "3"), "--mirror"], () => {
    expect send("simulator", "ask 7\n90000 -4\n9000 -4\n3000 -4\n")
      == "answers 7\noutside 3000 -4\noutside 3000 -4\nmeasured -900 0 200 F D E\n"
  })
}

test "real tests come before symmetry, which still answers beyond them" {
  with_server(one_negative_table, [spans("1500", "10"), "--mirror"], () => {
    expect send("simulator", "ask 7\n1000 -2\n1000 -1.999999\n1250 -4\n1000 -9\n").lines() == [
      "answers 7",
      "measured -300 0 150 P A B",
      "blended -299.99985 0 150 A B P",
      "mirrored blended -500 0 125 A B C",
      "outside 1000 -8",
    ]
  })
}

test "real pools come before symmetry" {
  with_server(one_negative_table, [spans("1500", "10"), steps("1000", "2"), "--mirror"], () => {
    expect send("simulator", "ask 7\n1250 -1\n")
      == "answers 7\npooled -150 0 150 1000@-2 1000@0 2000@0\n"
  })
}

test "just past the last test at a negative angle, that edge is offered" {
  all_negative_table =
    "test,load,angle,force\nA,1000,0,0\nB,2000,0,0\nC,1000,-4,-800\nD,2000,-4,-1400"
  with_server(all_negative_table, [spans("1500", "5"), "--mirror"], () => {
    expect send("simulator", "ask 7\n1500 -4.1\n1500 2\n")
      == "answers 7\noutside 1500 -4\noutside 1500 0\n"
  })
}

// Nothing is answered between the image of C, at -3 degrees, and P.
const two_patches_table = """
  test,load,angle,force
  A,1000,2,0
  B,2000,2,0
  C,1000,3,400
  P,1000,-6,-1200
  Q,2000,-6,-1200
  R,1000,-7,-1400
  """

test "the nearer of the two offers is made, and on a tie the twin's" {
  with_server(two_patches_table, [spans("1500", "2"), "--mirror"], () => {
    request = "ask 7\n1000 -4.4\n1000 -4.5\n1000 -4.6\n1000 -7.1\n1250 -2.5\n"
    expect send("simulator", request).lines() == [
      "answers 7",
      "outside 1000 -3",
      "outside 1000 -3",
      "outside 1000 -6",
      "outside 1000 -7",
      "mirrored blended -200 0 400 A B C",
    ]
  })
}
