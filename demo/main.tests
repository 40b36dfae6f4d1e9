import system { FakeLog, FakeStdout }

test "the approval and the word count go, and the comment and the chart stay" {
  var stdout = FakeStdout.new()
  code = with Console = edit stdout, Log = FakeLog.new() { main() }
  expect code == 0
  expect stdout.out.utf8_lossy() == """
    The editor sees:
      report
        title: Spring report
        sales: We sold 40 boats.
        caption: Sales are rising.
    Warning: approval was dropped, because the content of approval has changed.
    Warning: word-count was dropped, because the content of report has changed.
    It saves:
      report
        title: Spring report
        comment
        sales: We sold 400 boats.
        figure
          chart
          no-chart
            caption: Sales are rising.

    """
}
