import system { FakeStdout }

test "the demo prints each page of two folders" {
  var stdout = FakeStdout.new()
  with Console = edit stdout { main() }
  expect stdout.out.utf8_lossy() == """
    /, page 1
      notes (120 bytes)
      notes/ (2 files)
      photos/2026/june/ (2 files)
    /, page 2
      readme.txt (75 bytes)
      todo.txt (310 bytes)
    /notes/, page 1
      notes/monday.txt (640 bytes)
      notes/trips/ (1 file)

    """
}
