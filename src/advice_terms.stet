// The terms and lemmas that the claims in advice.stet use. None of this is built into the program.
part of advice

// The notebook is sure that the potion does all that the stairs need.
spec fn surely_does(game: Game, potion: Potion) -> Bool {
  every effect in game.cellar.needs {
    game.lab.notebook.verdict(:potion_gives(potion, effect)) == :certain
  }
}

// One mix of these two would make a potion that's sure to do.
spec fn is_sure_mix(game: Game, a: Potion, b: Potion) -> Bool {
  a.can_mix_with(b) and any pairing: Pairing {
    made = mix(a, b, pairing)
    surely_does(game, made.0) or surely_does(game, made.1)
  }
}

spec fn is_surely_harmless(game: Game, potion: Potion) -> Bool {
  game.lab.notebook.verdict(:potion_gives(potion, :heat)) == :ruled_out
    and game.lab.notebook.verdict(:potion_gives(potion, :frost)) == :ruled_out
}

// Every law that's left gives it heat or frost, though they needn't agree on which.
spec fn surely_hurts(game: Game, potion: Potion) -> Bool {
  every law: Law {
    if fits(law, game.lab.notebook.observations) {
      law.gives(potion, :heat) or law.gives(potion, :frost)
    }
  }
}

spec fn is_as_safe(game: Game, potion: Potion, other: Potion) -> Bool {
  (is_surely_harmless(game, potion) or not is_surely_harmless(game, other))
    and (surely_hurts(game, other) or not surely_hurts(game, potion))
}

// What the potion would really leave her, before any creature bites.
fn hearts_after_sip(game: Game, potion: Potion) -> Int {
  var her = game.apprentice
  her.drink(game.lab.law.observe(potion, Trait.all).seen)
  her.hearts
}

// She can get to this square in just this many steps, were no creature about. With N turns showing
// she has N steps in which to enter a barrier, and the sip then lasts for as long as she's inside.
spec fn can_walk(game: Game, to: Point, steps: Int) -> Bool {
  (cellar, her) = (game.cellar, game.apprentice)
  if steps <= 0 { return steps == 0 and to == her.at }
  cellar.plan.tile(to).admits(her.effects) and not cellar.fixtures.has(to) and any from: Point {
    enters = cellar.plan.tile(from).needs is none and cellar.plan.tile(to).needs is not none
    from.is_beside(to)
      and can_walk(game, from, steps - 1)
      and (steps <= her.turns_left or not enters)
  }
}

// She can walk to each square that the search finds.
proof fn is_walked(game: Game, reach: Map<Point, Int>, to: Point, steps: Int) {
  require is_traced(reach, game.apprentice.at, (a, b, step) => cellar_allows_step(game, a, b, step))
  claim if reach.get(to) == steps { can_walk(game, to, steps) }
  decreases steps

  if steps > 0 {
    prove every from: Point {
      if reach.get(from) == steps - 1 { can_walk(game, from, steps - 1) }
    } by {
      is_walked(game, reach, from, steps - 1)
    }
  }
}

// The search finds each square that she can walk to, and no later than she'd get there.
proof fn is_found(game: Game, reach: Map<Point, Int>, to: Point, steps: Int) {
  require reach.get(game.apprentice.at) == 0
  require every point, _ in reach {
    has_no_shortcut(reach, point, (a, b, step) => cellar_allows_step(game, a, b, step))
  }

  claim if can_walk(game, to, steps) { reach.get(to) is some(count) and count <= steps }
  decreases steps

  if steps > 0 {
    prove every from: Point {
      if can_walk(game, from, steps - 1) { reach.get(from) is some(count) and count <= steps - 1 }
    } by {
      is_found(game, reach, from, steps - 1)
    }
  }
}
