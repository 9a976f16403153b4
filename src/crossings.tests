import ./drawings { Label }
import ./geometry { Line, Mm, Point }
import ./pointer_list { all_pointers }
import ./samples { figure, label, sheet }

// A line, and each point that a pen passes in drawing it, in steps of a millimeter on either axis.
data Stroke { line: Line, trail: List<(Int, Int)> }

// Every way from one corner of a 3 by 3 grid through three of its points, by a chess queen's moves.
// The points are 2 mm apart, so that two diagonals can only cross at a step. A line that goes back
// over itself can be out of step with another and not have left it, so it has a test of its own.
fn strokes() -> List<Stroke> {
  var found = List<Stroke>()
  for n in 1..9 * 9 * 9 {
    var pen = (0, 0), trail: List<(Int, Int)> = [(0, 0)], corners: List<(Int, Int)> = [(0, 0)]
    for stop in [n % 9, n / 9 % 9, n / 81] {
      (x, y) = (stop % 3 * 2, stop / 3 * 2)
      while pen != (x, y) {
        is_diagonal = pen.0 != x and pen.1 != y
        pen = (pen.0 + (x - pen.0).sign(), pen.1 + (y - pen.1).sign())
        trail.push(pen)
        if is_diagonal and (pen.0 == x) != (pen.1 == y) { corners.push(pen) }
      }

      corners.push(pen)
    }

    if any at in 2..trail.size { trail[at] == trail[at - 2] } { continue }
    found.push(Stroke { line: corners.map(((x, y)) => Point { x: Mm(x), y: Mm(y) }), trail })
  }

  found
}

test "a label's lines cross just when two pens meet, other than while they first move as one" {
  all = strokes()
  for a in all {
    for b in all {
      is_crossed = any i, p in a.trail {
        any j, q in b.trail { p == q and a.trail[..i] != b.trail[..j] }
      }

      forked = sheet([figure("1", [Label { ..label("10", 60), pointers: [a.line, b.line] }])])
      found = check_crossings(forked, all_pointers(forked))
      expect found.size == if is_crossed { 1 } else { 0 }
    }
  }
}
