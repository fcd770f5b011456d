import system { FakeLog, FakeStdout }

test "the report shows the gaps and the sole sources" {
  var stdout = FakeStdout.new()
  code = with Console = edit stdout, Log = FakeLog.new() { main() }
  printed = stdout.out.utf8_lossy()
  expect code == 0
  expect printed.starts_with("Acme sells 90 of the 162 bolts\n")
  expect printed.contains("Only Crane sells 27, such as M3 8 black:\n")
  expect printed.contains("""
    Nobody sells 20, such as M3 25 black:
      thread=M3|M4|M5, length=25|30|40|50, finish=black
      thread=M8|M10, length=8|10|12|16, finish=plain
    """)
}
