import system { FakeLog, FakeStdout }

test "the tour prints what it should" {
  var stdout = FakeStdout.new()
  code = with Console = edit stdout, Log = FakeLog.new() { main() }
  expect code == 0

  expected = """
    Tôi gõ tiếng Việt trên Windows.
    The mark moves as letters arrive:
      a  [a]
      n  [an]
         an []
      t  an [t]
      o  an [to]
      f  an [tò]
      a  an [tòa]
      n  an [toàn]
         an toàn
    Modern marks: Hoà bình và sức khoẻ
    VNI keys: Hoa2 binh2 va2 su7c1 khoe3
    Parts: ngh + iê + p, dot tone
    Without kr: Kroong. With it: Krông.
    """

  expect stdout.out.utf8_lossy().lines() == expected.lines()
}
