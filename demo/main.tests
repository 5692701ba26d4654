import system { FakeLog, FakeStdout }

test "the demo merges the web and the app, and explains why the phone differs" {
  var stdout = FakeStdout.new()
  code = with Console = edit stdout, Log = FakeLog.new() { main() }
  expect code == 0
  expect stdout.out.utf8_lossy().lines() == [
    "11 steps shrink to 6:",
    "  0: web cart, app cart; pay -> 1",
    "  1: web paid, app paid; ship -> 2",
    "  2: web shipped, app shipped; refund -> 3",
    "  3: web refunded, app refunded, phone shipped",
    "  4: phone cart; pay -> 5",
    "  5: phone paid; ship -> 3",
    "web cart and app cart behave alike.",
    "web cart passes this test, and phone cart fails it:",
    `  after some "pay" (after some "ship" (can "refund"))`,
  ]
}
