// The terms that the claims in advice.stet use. None of this is built into the program.
part of advice

// She can get to this square in just this many steps, were no creature about. With N turns showing
// she has N steps in which to enter a barrier, and the sip then lasts for as long as she's inside.
spec fn can_walk(game: Game, to: Point, steps: Int) -> Bool {
  (cellar, her) = (game.cellar, game.apprentice)
  if steps <= 0 { return steps == 0 and to == her.at }
  cellar.plan.tile(to).admits(her.effects) and not cellar.fixtures.has(to) and any from: Point {
    enters = cellar.plan.tile(from).needs is none and cellar.plan.tile(to).needs is not none
    from.is_beside(to)
      and can_walk(game, from, steps - 1)
      and (steps <= her.turns_left or not enters)
  }
}
