// Solves a cellar's puzzle by knowing the law and trying every mix.
import ./action { Action }
import ./fixture { is_worked_by }
import ./game { Game }
import ./law { Effect, Law }
import ./potion { Pairing }
import ./satchel { Satchel }

// Returns at most this many mixes, and then a sip that gives all that's needed.
pub fn way_through(satchel: Satchel, law: Law, needs: [Effect], mixes: Int) -> List<Action>? {
  potions = satchel.potions()
  ready = potions.first_where(potion => needs.all(effect => law.gives(potion, effect)))
  if ready is some(potion) { return [:sip(potion)] }
  if mixes == 0 { return none }

  for a in potions {
    for b in potions.filter(potion => potion.can_mix_with(a)) {
      for pairing in Pairing.all {
        var mixed = copy satchel
        _ = mixed.mix(a, b, pairing)
        rest = way_through(mixed, law, needs, mixes - 1) else continue
        return [Action.mix(a, b, pairing)] + rest
      }
    }
  }

  none
}

// Returns false only if nothing that's left in this cellar can get her to its stairs. It errs on
// her side, since it lets her open a strongbox without using up the dose.
pub fn might_finish(game: Game) -> Bool {
  var satchel = game.satchel
  for _, bottle in game.cellar.bottles { satchel.pick_up(bottle) }
  for _, fixture in game.cellar.fixtures {
    opens = Effect.all.any(effect => {
      is_worked_by(fixture.kind, effect)
        and way_through(satchel, game.lab.law, [effect], 1) is not none
    })

    if opens and fixture.reward is some(:bottle(bottle)) { satchel.pick_up(bottle) }
  }

  way_through(satchel, game.lab.law, game.cellar.needs, 2) is not none
}
