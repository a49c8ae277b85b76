// The doses that the apprentice carries, and the account of where the others went.
import ./potion { Pairing, Potion, mix }

pub data Bottle { potion: Potion, doses: Size }

pub type Satchel {
  carried: Map<Potion, Size>,
  pub readonly doses_found: Size = 0,
  pub readonly doses_used: Size = 0,
}
  // Every dose that was found has either been used or is still here.
  claim @carried.values().sum() + @doses_used == @doses_found

pub fn Satchel.new() -> Satchel {
  claim result.doses_found == 0 and every potion: Potion { result.doses_of(potion) == 0 }

  Satchel { carried: Map() }
}

pub fn Satchel.doses_of(self, potion: Potion) -> Size { @carried.get(potion) else 0 }

// Doses of one potion share a bottle, and empty ones are left out. They come in the order in which
// she first had each potion, so a bottle that's refilled goes back to its old place.
pub fn Satchel.bottles(self) -> List<Bottle> {
  claim every bottle: Bottle {
    result.has(bottle) == (bottle.doses > 0 and bottle.doses == @doses_of(bottle.potion))
  }

  @carried.map((potion, doses) => Bottle { potion, doses }).filter(bottle => bottle.doses > 0)
}

// The potion in each of those bottles, in the same order.
pub fn Satchel.potions(self) -> List<Potion> { @bottles().map(bottle => bottle.potion) }

pub fn Satchel.pick_up(edit self, bottle: Bottle) {
  claim @doses_found == old @doses_found + bottle.doses and @doses_used == old @doses_used
  claim every potion: Potion {
    @doses_of(potion)
      == (old self).doses_of(potion) + if potion == bottle.potion { bottle.doses } else { 0 }
  }

  @carried.get_or_insert(bottle.potion, 0) += bottle.doses
  @doses_found += bottle.doses
}

pub fn Satchel.use_dose(edit self, used: Potion) {
  require @doses_of(used) > 0

  claim @doses_found == old @doses_found and @doses_used == old @doses_used + 1
  claim every potion: Potion {
    @doses_of(potion) == (old self).doses_of(potion) - if potion == used { 1 } else { 0 }
  }

  @carried[used] -= 1
  @doses_used += 1
}

// Turns a dose of each of two potions into a dose of each of the two that they mix into.
pub fn Satchel.mix(edit self, a: Potion, b: Potion, pairing: Pairing) -> (Potion, Potion) {
  require a.can_mix_with(b) and @doses_of(a) > 0 and @doses_of(b) > 0

  claim result == mix(a, b, pairing)
  claim @doses_found == old @doses_found and @doses_used == old @doses_used
  claim every potion: Potion {
    @doses_of(potion)
      == (old self).doses_of(potion)
        - (if potion == a or potion == b { 1 } else { 0 })
        + (if potion == result.0 or potion == result.1 { 1 } else { 0 })
  }

  made = mix(a, b, pairing)
  @carried[a] -= 1
  @carried[b] -= 1
  @carried.get_or_insert(made.0, 0) += 1
  @carried.get_or_insert(made.1, 0) += 1
  made
}
