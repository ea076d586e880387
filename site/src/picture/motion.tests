import ../test_helpers/sketches { planted }

// Where a crown that sways left is, at each frame of ten seconds.
fn shifts(is_solved: Bool) -> List<Point> {
  shown = Scene { canopy: planted("1←"), warnings: [], is_windy: false, is_solved }
  var moving = Motion {}
  List.filled_by(100, _ => {
    moving.advance(shown, 0.1, false)
    moving.shift(shown.canopy.crowns[0].tree)
  })
}

test "only a solved crown sways, a little way to and fro along its arrow" {
  expect shifts(false).all(shift => shift.length() == 0.0)
  swaying = shifts(true)
  expect swaying.all(shift => shift.y == 0.0 and shift.length() < 0.2)
  expect swaying.any(shift => shift.x < -0.1) and swaying.any(shift => shift.x > 0.0)
}

test "one grove's leaves and sway are gone by the next grove's first frame" {
  solved = Scene { canopy: planted("1← .\n. ."), warnings: [], is_windy: false, is_solved: true }
  var moving = Motion {}
  moving.advance(solved, 2.0, false)
  moving.advance(Scene { ..solved, canopy: planted(". .\n. 2←"), is_solved: false }, 0.01, false)
  expect moving.bloom == 0.0 and moving.sprigs.map(sprig => sprig.cell) == [Cell(1, 1)]
}
