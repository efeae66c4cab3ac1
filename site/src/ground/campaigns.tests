import ./layout { Layout }

fn cells_that_changed_hands(seed: Int) -> Int {
  var rng = random.new(seed)
  layout = Layout(edit rng)
  stones = Stones(layout.stones)
  var territory = Territory(layout.nests, stones)
  history = invent(edit territory, stones, edit rng)

  (first, last) = (history.entries[0].survey, history.entries[surveys].survey)
  var changed = 0
  for cell in 0..field.cell_count {
    if Colony.all.any(
      colony => first[cell].component(Int(colony)) == 0 and last[cell].component(Int(colony)) < 0
    ) {
      changed += 1
    }
  }

  expect Colony.all.all(colony => territory.holder_at(territory.nest(colony)) == colony)
  changed
}

// It's usually an eighth of the field, and about one desert in a hundred has under a fifteenth.
test "a new desert has a good deal of sand that has changed hands" {
  counts = List.filled_by(5, k => cells_that_changed_hands(k + 1))
  expect counts.all(cells => cells > field.cell_count / 30)
  expect counts.sum() / counts.size > field.cell_count / 12
}
