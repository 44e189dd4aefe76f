import system { FakeLog, FakeStdout }

// The exact weights were worked out separately, with Python's fractions.
test "the demo prints the glaze's weights" {
  var stdout = FakeStdout.new()
  code = with Console = edit stdout, Log = FakeLog.new() { main() }
  expect code == 0
  expect stdout.out.utf8_lossy().trim_end() == """
    Still free: wollastonite
    wollastonite  100.0 g, exactly 100
    feldspar      457.5 g, exactly 155264144093925/339350328367
    whiting       121.3 g, exactly 82331247541875/678700656734
    kaolin         84.6 g, exactly 114891830947075/1357401313468
    silica        236.5 g, exactly 321050279714675/1357401313468
    250 g of silica is refused, since it's off by -13.5 g
    """
}
