import ../../share/rulebook { max_rules }

expect colors.size == max_rules + 1

// The least gap in hue that's easy to see, by how far apart two colors are in depth.
table least_turn(depths_apart: Int) -> Int {
  0    => 80
  1    => 50
  else => 0
}

test "the first seven colors are far apart in hue or in depth, and no two colors are close" {
  for at, first in colors {
    for second in colors[..at] {
      gap = (first.hue - second.hue).abs()
      (turn, depths_apart) = (min(gap, 360 - gap), (first.depth - second.depth).abs())
      expect turn >= least_turn(depths_apart) / if at < 7 { 1 } else { 3 }
    }
  }
}
