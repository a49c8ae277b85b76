// The terms that the claims in journey.stet use. None of this is built into the program.
part of journey

spec fn is_clear(game: Game, direction: Direction) -> Bool {
  every creature in game.cellar.creatures { creature.at != game.apprentice.at.toward(direction) }
}

spec fn stands_in_barrier(game: Game) -> Bool {
  game.cellar.plan.tile(game.apprentice.at) is :chasm | :crack | :darkness
}

spec fn keeps_doses(before: Game, after: Game) -> Bool {
  after.satchel.doses_used == before.satchel.doses_used and every potion: Potion {
    after.satchel.doses_of(potion) >= before.satchel.doses_of(potion)
  }
}

// The game after these steps have been typed.
spec fn walked(game: Game, steps: [Direction]) -> Game {
  last = steps.last() else return game
  after(walked(game, steps[..steps.size - 1]), :walk(last))
}
