import shading { vec2 }

// The ants are packed into one corner, so that many touch, and some are at the field's edge.
test "the grid finds the same pairs as comparing everyone who's awake" (
  places: List<(u8, u8, Bool)>,
) {
  bodies = places.map(((x, y, is_asleep)) => Body {
    ..Body(field.size - vec2(F32(x), F32(y)) / 30, vec2(1, 0)),
    errand: if is_asleep { :sleep } else { :roam },
  })

  var expected = List<(Int, Int)>()
  for a in 0..bodies.size {
    for b in a + 1..bodies.size {
      if places[a].2 or places[b].2 { continue }
      if (bodies[a].at - bodies[b].at).length_squared() < touch * touch { expected.push((a, b)) }
    }
  }

  expect pairs_in_touch(bodies).sorted() == expected
}
