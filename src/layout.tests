import ./law { Effect }
import ./plan { distances, height }

fn Layout.reach(self, effects: [Effect]) -> Map<Point, Int> {
  distances(@rooms[0].points()[0], point => @plan.tile(point).admits(effects))
}

fn choose_barriers() -> List<Tile> {
  barriers = [Tile.chasm, Tile.crack, Tile.darkness]
  Set.of([each(barriers), each(barriers)]).keys()
}

test "every room can be reached on foot, and the stairs only with all that's needed" (seed: u32) {
  var rng = random.new(seed)
  barriers = choose_barriers()
  layout = dig(edit rng, barriers)
  on_foot = layout.reach([])
  expect layout.rooms.all(room => room.points().all(point => on_foot.has(point)))

  needs = barriers.filter_map(barrier => barrier.needs)
  expect layout.reach(needs).has(layout.stairs)
  for missing in needs {
    expect not layout.reach(Effect.all.filter(effect => effect != missing)).has(layout.stairs)
  }
}

test "the outer wall is whole" (seed: u32) {
  var rng = random.new(seed)
  layout = dig(edit rng, [:chasm])
  for point in all_points() {
    if layout.plan.tile(point) != :wall {
      expect 0 < point.x < width - 1 and 0 < point.y < height - 1
    }
  }
}
