// Finished cellars, with their bottles, objects, creatures and wine in place.
import ./satchel { Satchel }
import ./solver

// How far she'd walk to each square under these effects. Objects are in her way, and the stairs
// lead no further.
pub fn steps_from(cellar: Cellar, start: Point, effects: [Effect]) -> Map<Point, Int> {
  distances(start, point => {
    cellar.plan.tile(point).admits(effects)
      and not cellar.fixtures.has(point)
      and point != cellar.stairs
  })
}

fn Cellar.reach(self, effects: [Effect]) -> Set<Point> {
  Set.of(steps_from(self, @entrance, effects).keys())
}

fn Cellar.leads_to_stairs(self, reach: Set<Point>) -> Bool {
  reach.any(point => point.steps_to(@stairs) == 1)
}

fn expect_things_in_place(cellar: Cellar, has_wine: Bool) {
  var things = [cellar.entrance]
    + cellar.bottles.keys()
    + cellar.fixtures.keys()
    + cellar.creatures.map(creature => creature.at)
  if cellar.wine is some(wine) { things.push(wine) }
  expect Set.of(things).size == things.size and things.all(at => cellar.plan.tile(at) == :floor)
  expect all_points().filter(at => cellar.plan.tile(at) == :stairs) == [cellar.stairs]
  expect cellar.fixtures.size == 3
  expect (cellar.wine is not none) == has_wine
}

fn expect_can_be_finished(cellar: Cellar, law: Law) {
  on_foot = cellar.reach([])
  expect cellar.bottles.all((at, _) => on_foot.has(at))
  expect cellar.fixtures.all((at, _) => at.surroundings().any(point => on_foot.has(point)))

  var satchel = Satchel.new()
  for _, bottle in cellar.bottles { satchel.pick_up(bottle) }
  expect solver.way_through(satchel, law, cellar.needs, 2) is not none

  beyond = cellar.reach(cellar.needs)
  expect cellar.leads_to_stairs(beyond)

  // The sip may wear off once she's across, so the wine has to be a plain walk from the stairs.
  if cellar.wine is some(wine) {
    expect beyond.has(wine)
      and distances(wine, point => cellar.is_walkable(point))
        .keys()
        .any(point => point.steps_to(cellar.stairs) == 1)
  }
}

// Without one of the needs, she reaches no new floor, where she could stop and sip something else.
fn expect_no_shortcut(cellar: Cellar) {
  on_foot = cellar.reach([])
  expect not cellar.needs.is_empty()
  for missing in cellar.needs {
    reach = cellar.reach(Effect.all.filter(effect => effect != missing))
    expect not cellar.leads_to_stairs(reach)
    expect reach.all(point => on_foot.has(point) or cellar.plan.tile(point).is_barrier())
  }
}

fn expect_sound_expedition(seed: u64) {
  var rng = random.new(seed)
  law = Law.draw(edit rng)
  cellars = draw_cellars(edit rng, law)
  expect cellars.map(cellar => cellar.needs.size) == [1, 1, 2, 2, 2]

  // The first cellar's three spare ingredients make only three potions.
  expect cellars.map(cellar => cellar.bottles.size) == [4, 5, 5, 5, 5]
  for depth, cellar in cellars {
    expect_things_in_place(cellar, has_wine: depth == 4)
    expect_can_be_finished(cellar, law)
    expect_no_shortcut(cellar)
  }
}

test "any expedition's cellars can be finished, but only with what they ask for" (seed: u64) {
  expect_sound_expedition(seed)
}

test "so can those of the first 500 expeditions" {
  set_time_limit(120s)
  for seed in 0..500 { expect_sound_expedition(u64(seed)) }
}
