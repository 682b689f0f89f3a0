import system { FakeLog, FakeStdout }

test "the demo prints each plan, and gets both answers" {
  var stdout = FakeStdout.new()
  code = with Console = edit stdout, Log = FakeLog.new() { main() }
  expect code == 0
  expect stdout.out.utf8_lossy().lines() == [
    "moved(shape: Triangle, scale: f64, by: Point) -> Triangle",
    "  argument 0: stack[64..112], by its address in r2",
    "  argument 1: f0",
    "  argument 2: stack[0..16]",
    "  result: stack[16..64], by its address in r1",
    "  4 * 2.5 + 1 = 11",
    "sum(count: u8, ...) -> f64",
    "  argument 0: r1",
    "  argument 1: r2",
    "  argument 2: r3",
    "  argument 3: stack[0..8]",
    "  result: f0",
    "  0.5 + 1.25 + 4 = 5.75",
  ]
}
