import random { Rng }

// Edges are often on a cell's border, or next to it.
fn any_rect(edit rng: Rng) -> Rect {
  edges = List.filled_by(4, _ => (rng.below(11) - 2) * 64 + rng.below(3) - 1)
  Rect { left: edges[0], top: edges[1], right: edges[2] + 64, bottom: edges[3] + 64 }
}

test "a search finds each overlapping rectangle once" (seed: Int) {
  var rng = random.new(seed)
  bounds = Rect { left: 0, top: 0, right: 400, bottom: 384 }
  areas = List.filled_by(40, _ => any_rect(edit rng))
  var grid = Grid(bounds)
  for area in areas { grid.add(area) }

  for _ in 0..20 {
    asked = any_rect(edit rng)
    expect grid.overlapping(asked).sorted()
      == List.filled_by(40, i => i).filter(i => areas[i].intersection(bounds).overlaps(asked))
  }
}
