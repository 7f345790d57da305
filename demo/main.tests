import system { FakeLog, FakeStdout }

test "the joined mesh keeps its colors, corners and parts" {
  var stdout = FakeStdout.new()
  code = with Console = edit stdout, Log = FakeLog.new() { main() }
  expect code == 0
  expect stdout.out.utf8_lossy() == """
    Cutting out vertex [#5] left face [#2] dangling.
    With the faces sorted by material:
      vertex #0: (0, 0) red
      vertex #1: (1, 0) red
      vertex #2: (1, 1) red
      vertex #3: (0, 1) red
      vertex #4: (2, 1) blue
      face #0: #0 #2 #3 glass
      face #1: #1 #4 #2 glass
      face #2: #0 #1 #2 wood
      part door: [#2..#3, #0..#1]
      part window: [#1..#2]
    Without the door, or the vertices [#0, #3] that only it used:
      vertex #0: (1, 0) red
      vertex #1: (1, 1) red
      vertex #2: (2, 1) blue
      face #0: #0 #2 #1 glass
      part window: [#0..#1]

    """
}
