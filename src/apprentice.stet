// The player's body, and what the last sip is doing to it.
import ./law { Effect }
import ./plan { Point, Tile }

pub const max_hearts = 6
pub const sip_turns = 30

pub type Hearts = Int where 0 <= it <= max_hearts

pub data Apprentice {
  at: Point,
  hearts: Hearts = max_hearts,
  effects: List<Effect> = [],
  turns_left: Size = 0,
}

pub fn Apprentice.is_under(self, effect: Effect) -> Bool { @effects.has(effect) }

pub fn Apprentice.sight_radius(self) -> Int {
  if @is_under(:glowing) { 14 } else if @is_under(:gloom) { 3 } else { 8 }
}

pub fn Apprentice.swat_damage(self) -> Size {
  if @is_under(:growth) { 4 } else if @is_under(:heaviness) { 2 } else { 1 }
}

// Returns true if her effects would let her from one tile to the other on this step of a walk. Her
// sip covers as many steps as it has turns left, and doesn't wear off inside a barrier.
pub fn Apprentice.effects_allow_step(self, from: Tile, to: Tile, step: Int) -> Bool {
  has_worn_off = step > @turns_left and not from.is_barrier()
  to.admits(if has_worn_off { [] } else { @effects[..] })
}

// A sip washes out the one before it, so two effects at once have to come from one bottle.
pub fn Apprentice.drink(edit self, effects: [Effect]) {
  @effects = copy effects
  @turns_left = if effects.is_empty() { 0 } else { sip_turns }
  if effects.has(:heat) or effects.has(:frost) { @hurt(1) }
}

pub fn Apprentice.hurt(edit self, hearts: Size) { @hearts = max(@hearts - hearts, 0) }

pub fn Apprentice.heal(edit self, hearts: Size) { @hearts = min(@hearts + hearts, max_hearts) }

// Counts down one turn, and returns true if the effects wore off. They last for as long as she's
// inside a barrier, so that she never falls or gets stuck.
pub fn Apprentice.pass_turn(edit self, is_in_barrier: Bool) -> Bool {
  if @turns_left == 0 or (@turns_left == 1 and is_in_barrier) { return false }
  @turns_left -= 1
  if @turns_left == 0 { @effects.clear() }
  @turns_left == 0
}
