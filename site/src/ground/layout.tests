import ./route { Route }
import ./stones { Stones }

test "in every desert, the nests are clear of stones and can reach each other" (seed: u32) {
  var rng = random.new(seed)
  layout = Layout(edit rng)
  stones = Stones(layout.stones)
  route = Route(layout.nests[0], stones)
  for nest in layout.nests {
    expect route.is_open_from(nest, stones) and not stones.any_stone_within(nest, nest_yard)
  }
}
