// The wizard's escaped experiments. Each shows changes to two traits when it's splashed.
import random { Rng }
import ./law { Effect, Trait }
import ./plan { Direction, Point }

// `focus` is the chance that it does what it means to on a turn.
pub table Species | title: Str      | watched: [Trait; 2] | health: Size | focus: F64 {
  cheese          | "feral cheese"  | [:stature, :warmth] | 3            | 0.5
  bookbat         | "bookbat"       | [:weight, :light]   | 1            | 0.8
  newt            | "ink newt"      | [:stature, :light]  | 2            | 0.9
  teapot          | "biting teapot" | [:weight, :warmth]  | 3            | 0.8
  mop             | "rabid mop"     | [:weight, :stature] | 4            | 0.9
}

pub const stun_turns = 20
const giant_health = 2

// It smells her from this many steps away.
const scent_steps = 7

pub data Creature {
  species: Species,
  at: Point,
  health: Size,
  is_giant: Bool = false,
  stunned_turns: Size = 0,
}

pub fn Creature.new(species: Species, at: Point) -> Creature {
  Creature { species, at, health: species.health }
}

pub fn Creature.is_gone(self) -> Bool { @health == 0 }

pub fn Creature.is_stopped(self) -> Bool { @stunned_turns > 0 }

pub fn Creature.bite(self) -> Size {
  if @is_giant { 2 } else { 1 }
}

pub fn Creature.wound(edit self, damage: Size) { @health = max(@health - damage, 0) }

pub fn Creature.pass_turn(edit self) { @stunned_turns = max(@stunned_turns - 1, 0) }

pub fn Creature.undergo(edit self, effects: [Effect]) {
  for effect in effects {
    match effect {
      :floating | :shrinking | :heat => @health = 0
      :heaviness | :glowing | :gloom | :frost => @stunned_turns = stun_turns
      :growth => if not @is_giant and not @is_gone() {
        @is_giant = true
        @health += giant_health
      }
    }
  }
}

pub type Intent = rest | attack | step(Point)

// `scent` has the number of steps to the apprentice from each square. It's empty if she's hidden.
pub fn Creature.decide(
  self,
  edit rng: Rng,
  scent: Map<Point, Int>,
  is_free: fn(Point) -> Bool,
) -> Intent {
  if @is_stopped() or not rng.chance(@species.focus) { return :rest }

  var ways = Direction.all.map(direction => @at.toward(direction)).filter(way => is_free(way))
  if scent.get(@at) is some(steps) and steps <= scent_steps {
    if steps == 1 { return :attack }
    ways.retain(way => scent.get(way) == steps - 1)
  }

  if rng.choice(ways) is some(way) { :step(way) } else { :rest }
}
