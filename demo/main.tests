import system { FakeLog, FakeStdout }

// The exact weights and the ranges were worked out separately, with Python's fractions.
test "the demo prints the glaze's weights" {
  var stdout = FakeStdout.new()
  code = with Console = edit stdout, Log = FakeLog.new() { main() }
  expect code == 0
  expect stdout.out.utf8_lossy().trim_end() == """
    Still free: wollastonite
    wollastonite  100.0 g, exactly 100
    feldspar      457.5 g, exactly 155264144093925/339350328367
    whiting       121.3 g, exactly 82331247541875/678700656734
    kaolin         84.6 g, exactly 114891830947075/1357401313468
    silica        236.5 g, exactly 321050279714675/1357401313468
    250 g of silica is refused, since it's off by -13.5 g

    With each oxide within 5%, and only what's in stock:
    wollastonite from 0.0 to 150.0 g
    feldspar     from 400.0 to 480.0 g
    whiting      from 65.6 to 216.2 g
    kaolin       from 54.9 to 116.7 g
    silica       from 175.9 to 320.9 g
    160 g of wollastonite is refused: the weight is off by -10, with stock[0] in the way

    The cheapest mix costs 1.74:
    wollastonite    0.0 g, exactly 0
    feldspar      406.7 g, exactly 5692615580364000/13998506750977
    whiting       203.4 g, exactly 406663744015000/1999786678711
    kaolin         75.4 g, exactly 1055297383054000/13998506750977
    silica        314.6 g, exactly 4403947579454000/13998506750977
    """
}
