// Stages games and plays them, for the tests of other files. Only this module's tests can write a
// Game's fields.
import ./apprentice { Hearts }
import ./creature { Creature, Species }
import ./fixture { Fixture, FixtureKind }
import ./plan { Plan, Tile, all_points, points_in }
import ./player

pub const prize = Bottle { potion: Potion.of(:mint, :clove), doses: 2 }

// A square on the middle row of the room.
pub fn at(x: Int) -> Point { Point { x, y: 3 } }

// A game in a bare room from x = 1 to 12. She stands at x = 2 on the middle row, and `row` lists
// the bands that lie east of her. The stairs come right after those.
pub fn in_room(
  row: [Tile] = [:floor, :floor, :floor, :floor, :floor, :floor, :floor, :floor],
  needs: [Effect] = [],
) -> Game {
  var game = Game.new(1), plan = Plan.solid()
  for point in points_in(1, 1, 12, 5) { plan.set(point, row.get(point.x - 3) else :floor) }
  game.cellar = Cellar { plan, needs: copy needs, entrance: at(2), stairs: at(3 + row.size) }
  game.apprentice.at = at(2)
  game
}

// The room is all on her map, with the stairs at x = 11. A passage has only its middle row.
pub fn mapped_room(is_passage: Bool = false) -> Game {
  var game = in_room()
  for point in all_points() {
    if is_passage and point.y != 3 { game.cellar.plan.set(point, :wall) }
  }

  game.cellar.reveal_all()
  game
}

pub fn beside(kind: FixtureKind) -> Game {
  var game = in_room()
  put_fixture(edit game, kind, at(3))
  game
}

pub fn facing(species: Species, x: Int = 3) -> Game {
  var game = in_room()
  put_creature(edit game, species, at(x))
  game
}

// She has just arrived in one of the expedition's cellars, drawn at random.
pub fn in_any_cellar(seed: u64, edit rng: Rng) -> Game {
  var game = Game.new(seed)
  game.depth = rng.below(game.cellars.size)
  game.enter_cellar()
  game.look_around()
  game
}

pub fn put_bottle(edit game: Game, point: Point) { game.cellar.bottles[point] = prize }

pub fn put_fixture(edit game: Game, kind: FixtureKind, point: Point) {
  game.cellar.fixtures[point] = Fixture.new(kind, prize)
}

pub fn put_creature(edit game: Game, species: Species, point: Point, stunned_turns: Size = 0) {
  game.cellar.creatures.push(Creature { ..Creature.new(species, point), stunned_turns })
}

pub fn edit_cellar(edit game: Game, change: fn(edit Cellar)) { change(edit game.cellar) }

pub fn put_her(edit game: Game, point: Point) { game.apprentice.at = point }

// Puts her under these effects, as if a sip had this many turns left.
pub fn put_under(edit game: Game, effects: [Effect], turns: Size) {
  game.apprentice.effects = if turns == 0 { [] } else { copy effects }
  game.apprentice.turns_left = if effects.is_empty() { 0 } else { turns }
}

pub fn set_hearts(edit game: Game, hearts: Hearts) { game.apprentice.hearts = hearts }

pub fn drain_hourglass(edit game: Game) { game.hourglass_left = 0 }

pub fn map_what_she_sees(edit game: Game) { game.look_around() }

// Puts three doses in the satchel of the potion whose ingredients have these effects.
pub fn give(edit game: Game, a: Effect, b: Effect) -> Potion {
  potion = Potion.of(game.lab.law.ingredient_with(a), game.lab.law.ingredient_with(b))
  game.satchel.pick_up(Bottle { potion, doses: 3 })
  potion
}

// Shows the notebook all that this potion does, and leaves her none of it.
pub fn study(edit game: Game, a: Effect, b: Effect) {
  potion = give(edit game, a, b)
  while game.satchel.doses_of(potion) > 0 { _ = game.try_on(:apprentice, potion) }
}

pub fn sip_new(edit game: Game, a: Effect, b: Effect) {
  potion = give(edit game, a, b)
  game.act(:sip(potion))
}

pub fn splash_new(edit game: Game, a: Effect, b: Effect) {
  potion = give(edit game, a, b)
  game.act(:splash(potion))
}

pub fn pour_new(edit game: Game, a: Effect, b: Effect) {
  potion = give(edit game, a, b)
  game.act(:pour(potion))
}

pub fn repeat(edit game: Game, times: Int, action: Action) {
  for _ in 0..times { game.act(action) }
}

pub fn act_unrefused(edit game: Game, action: Action) {
  expect game.refusal(action) is none
  game.act(action)
}

// Really walks to the goal, and returns false if a barrier turns her back.
pub fn gets_to(edit game: Game, goal: Point) -> Bool {
  depth = game.depth
  while game.apprentice.at != goal and game.depth == depth {
    if not game.cellar.plan.tile(goal).admits(game.apprentice.effects) { return false }
    if not player.distances_to(game, goal).has(game.apprentice.at) { return false }
    act_unrefused(edit game, :walk(player.direction_to(game, goal)))
  }

  true
}
