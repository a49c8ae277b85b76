// Objects to pour on. Each shows changes to two traits, and some effects win a reward from it.
import ./law { Effect, Trait }
import ./satchel { Bottle }

pub table FixtureKind | watched: [Trait; 2] {
  cauldron            | [:weight, :warmth]
  lantern             | [:light, :warmth]
  strongbox           | [:weight, :stature]
}

pub table is_worked_by(kind: FixtureKind, effect: Effect) -> Bool {
  :cauldron  | :heat                 => true
  :lantern   | :glowing or :heat     => true
  :strongbox | :shrinking or :growth => true
  _          | _                     => false
}

pub type Reward = meal | light | bottle(Bottle)

pub data Fixture { kind: FixtureKind, reward: Reward? }

// Only a strongbox holds the `prize`.
pub fn Fixture.new(kind: FixtureKind, prize: Bottle) -> Fixture {
  reward: Reward = match kind {
    :cauldron => :meal
    :lantern => :light
    :strongbox => :bottle(prize)
  }

  Fixture { kind, reward }
}

// Gives up the reward, once, to an effect that works it.
pub fn Fixture.undergo(edit self, effects: [Effect]) -> Reward? {
  if effects.any(effect => is_worked_by(@kind, effect)) { @reward.take() } else { none }
}
