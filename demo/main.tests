import system { FakeLog, FakeStdout }

test "the demo reports who held each peak" {
  var stdout = FakeStdout.new()
  code = with Console = edit stdout, Log = FakeLog.new() { main() }
  expect code == 0
  expect stdout.out.utf8_lossy() == """
    Refused: cache in web tried to release 50 more than it holds
    The server peaked at 1250 MB (2027-01-08T12:10:00.000Z)
      500 MB  web/sessions
      300 MB  jobs/reports
      250 MB  web/uploads
      200 MB  web/cache
    web peaked at 1250 MB (2027-01-08T12:40:00.000Z)
      550 MB  web/uploads
      500 MB  web/sessions
      200 MB  web/cache
    jobs peaked at 900 MB (2027-01-08T02:00:00.000Z)
      900 MB  jobs/backup
    Sharing saved 900 MB

    """
}
