// A slow, plain model of a walk around stones. Keep it apart from the search that it checks.
import math { tau }
import shading { Vec2, direction }
import ../ground/field
import ../ground/stones { Stone }

// The shortest walk that keeps `margin` from every stone. It tries shortcuts between the points
// that ring the stones, until none helps.
pub fn plain_walk(from: Vec2, to: Vec2, stones: [Stone], margin: F32) -> F32 {
  var points: List<Vec2> = [from, to]
  for stone in stones {
    for k in 0..32 {
      points.push(stone.at + direction(tau * F32(k) / 32) * ((stone.radius + margin) * 1.006))
    }
  }

  var lengths = List.filled(points.size, F32(1000)), improved = Deque<Int>()
  lengths[0] = 0
  improved.push_back(0)
  while improved.pop_front() is some(a) {
    for b, point in points {
      length = lengths[a] + (point - points[a]).length()
      if length >= min(lengths[b], lengths[1]) { continue }
      if stones.any(
        stone => (field.nearest_on_line(stone.at, points[a], point) - stone.at).length()
          < stone.radius + margin
      ) {
        continue
      }

      lengths[b] = length
      improved.push_back(b)
    }
  }

  lengths[1]
}
