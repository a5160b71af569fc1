import system { FakeLog, FakeStdout }

test "the clones have their own heaps and one counter" {
  var stdout = FakeStdout.new()
  code = with Console = edit stdout, Log = FakeLog.new() { main() }
  expect code == 0
  expect stdout.out.utf8_lossy() == """
    The program takes 4109 frames.
    With 1000 clones, it takes 4109.
    After each has written, it takes 9110.
    Clone 7 copied 1 page and 4 tables.
    Clone 7 sees 7 on its heap, and 1000 jobs done.
    The program sees 42 on its heap, and 1000 jobs done.
    With every space destroyed, 0 frames are left.

    """
}
