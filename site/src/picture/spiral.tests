import /site/src/rules/helpers { diary_of }
import /site/src/rules/period { Period }

type LastDay = Int where 0 <= it < diary.longest_span

test "every night lies between the hub and the rim, at any winding" (
  last: LastDay,
  length: Period,
) {
  nights = diary_of([(0, 1), (last, 1)])
  spiral = Spiral(nights, Winding(nights, length))
  for bead in spiral.winding.beads(nights) {
    radius = spiral.point(bead.place).radius
    expect inner_radius < radius - spiral.pitch / 2.0 and radius + spiral.pitch / 2.0 < outer_radius
  }
}
