// Solves a cellar's puzzle by knowing the law and trying every mix.
import ./game { Action }
import ./law { Effect, Law }
import ./potion { Pairing }
import ./satchel { Satchel }

// Returns at most this many mixes, and then a sip that gives all that's needed.
pub fn way_through(satchel: Satchel, law: Law, needs: [Effect], mixes: Int) -> List<Action>? {
  potions = satchel.bottles().map(bottle => bottle.potion)
  ready = potions.first_where(potion => needs.all(effect => law.gives(potion, effect)))
  if ready is some(potion) { return [:sip(potion)] }
  if mixes == 0 { return none }

  for a in potions {
    for b in potions.filter(potion => potion.can_mix_with(a)) {
      for pairing in Pairing.all {
        var mixed = copy satchel
        _ = mixed.mix(a, b, pairing)
        rest = way_through(mixed, law, needs, mixes - 1) else continue
        return [Action.mix(a, b, pairing)] + rest
      }
    }
  }

  none
}
