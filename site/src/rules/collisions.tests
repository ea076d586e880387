import ./grid { Direction }

fn bare(x: Int, y: Int, sway: Direction) -> Crown {
  Crown(Tree { trunk: Cell(x, y), size: 3, sway })
}

fn verdicts(crowns: [Crown]) -> List<Text> {
  find(crowns)
    .map(it => "{it.weather.name} {if it.is_overlap(crowns) { "overlap" } else { "side" }}")
}

test "crowns that share a side may be blown apart, or stay together" {
  expect verdicts([bare(0, 0, :left), bare(1, 0, :right)]) == ["calm side"]
  expect verdicts([bare(0, 0, :up), bare(1, 0, :up)]) == ["calm side", "wind side"]
}

test "crowns that sway toward each other need three cells between them" {
  expect verdicts([bare(0, 0, :right), bare(2, 0, :left)]) == ["wind overlap"]
  expect verdicts([bare(0, 0, :down), bare(0, 3, :up)]) == ["wind side"]
  expect verdicts([bare(0, 0, :right), bare(4, 0, :left)]) == []
}

test "corners may touch in either weather" {
  expect verdicts([bare(0, 0, :up), bare(1, 1, :up)]) == []
  expect verdicts([bare(0, 0, :right), bare(1, 1, :left)]) == []
}

test "a crown that's blown out of the frame can still be hit" {
  expect verdicts([bare(0, 0, :left), bare(0, 1, :up)]) == ["calm side", "wind side"]
}

test "a collision names the cells at rest, and a crown never collides with itself" {
  var crown = bare(0, 0, :down)
  crown.grow(Cell(1, 0))
  first = Leaf { owner: 0, cell: Cell(1, 0) }
  second = Leaf { owner: 1, cell: Cell(3, 1) }
  expect find([crown, bare(3, 1, :left)]) == [Collision { weather: :wind, first, second }]
}
