import ./layout { Layout }

test "a new desert has a good deal of sand that has changed hands" {
  var rng = random.new(each(1..6))
  layout = Layout(edit rng)
  stones = Stones(layout.stones)
  var territory = Territory(layout.nests, stones)
  history = invent(edit territory, stones, edit rng)

  (first, last) = (history.entries[0].survey, history.entries[surveys].survey)
  var changed = 0
  for cell in 0..field.cell_count {
    if Colony.all.any(
      colony => first[cell].component(Int(colony)) == 0 and last[cell].component(Int(colony)) < 0
    ) {
      changed += 1
    }
  }

  expect changed > field.cell_count / 15
  expect Colony.all.all(colony => territory.holder_at(territory.nest(colony)) == colony)
}
