// Two rooms of 3 by 3, joined along their top row by a chasm.
fn two_rooms() -> Plan {
  var plan = Plan.solid()
  for point in points_in(1, 1, 3, 3) + points_in(5, 1, 3, 3) { plan.set(point, :floor) }
  plan.set(Point { x: 4, y: 1 }, :chasm)
  plan
}

test "the barriers are chasms, cracks and darkness" {
  expect Tile.all.filter(tile => tile.is_barrier()) == [:chasm, :crack, :darkness]
}

test "a barrier admits only its own effect" {
  expect Tile.chasm.admits([:floating, :heat]) and not Tile.chasm.admits([:shrinking, :glowing])
  expect Tile.crack.admits([:shrinking]) and not Tile.crack.admits([:floating, :glowing])
  expect Tile.darkness.admits([:glowing]) and not Tile.darkness.admits([:floating, :shrinking])
  expect Tile.floor.admits([]) and not Tile.wall.admits(Effect.all)
}

test "distances go around walls" {
  (plan, start, goal) = (two_rooms(), Point { x: 3, y: 3 }, Point { x: 5, y: 3 })
  expect distances(start, point => plan.tile(point).admits([:floating])).get(goal) == 6
  expect distances(start, point => plan.tile(point).admits([])).size == 9
}

test "she sees across a chasm, but not through a wall or past her light" {
  plan = two_rooms()
  sight = plan.in_sight(Point { x: 1, y: 1 }, 5)
  expect sight.has(Point { x: 6, y: 1 }) and sight.has(Point { x: 0, y: 4 })
  expect not sight.has(Point { x: 7, y: 1 })
  expect not plan.in_sight(Point { x: 3, y: 3 }, 9).has(Point { x: 5, y: 3 })
}

test "beyond the edges there's only wall" (x: Int, y: Int) {
  expect 0 < x < 8 and 0 < y < 4 or two_rooms().tile(Point { x, y }) == :wall
}
