// Suggests what to do next, going by the notebook and never by the true law.
import ./fixture { is_worked_by }
import ./game { Game }
import ./law { Effect, Law, Trait }
import ./notebook { Verdict, fits }
import ./plan { Point, distances_by, has_no_shortcut, is_traced }
import ./potion { Pairing, Potion, mix }

part advice_terms

// In the order in which `advise` weighs them.
pub type Advice =
  | go
  | sip(Potion, Warning?)
  | mix
  | experiment
  | search
  | mix_to_learn
  | strongbox
  // The cellar can't be finished. She has to give up if she's `stuck` with no sand, or else go
  // back.
  | stuck
  | out_of(Effect)
  | cannot_mix

// That the sip could take her last heart.
pub type Warning = may_faint | will_faint

// Whether she carries an ingredient with each effect that the stairs need, going by the notebook.
type Supply = complete | in_doubt | lacks(Effect)

pub fn advise(game: Game) -> Advice {
  // The way is open exactly when some walk takes her to the stairs without another sip.
  claim (result is :go) == any steps: Int { can_walk(game, game.cellar.stairs, steps) }

  // A bottle that she's told to sip is one that she has, and it really does all that's needed.
  claim if result is :sip(potion, _) {
    game.satchel.doses_of(potion) > 0
      and every effect in game.cellar.needs { game.lab.law.gives(potion, effect) }
  }

  // Unless the way is open, she's advised to sip whenever a bottle is sure to do, and the notebook
  // knows of no safer one than the bottle that's named.
  claim every bottle in game.satchel.bottles() {
    if surely_does(game, bottle.potion) and result is not :go {
      result is :sip(potion, _)
        and surely_does(game, potion)
        and is_as_safe(game, potion, bottle.potion)
    }
  }

  // She's warned just when she has one heart, and as strongly as the notebook allows.
  claim if result is :sip(potion, warning) {
    (warning is none) == (game.apprentice.hearts != 1 or is_surely_harmless(game, potion))
      and (warning == :will_faint) == (game.apprentice.hearts == 1 and surely_hurts(game, potion))
  }

  // It doesn't cost her a heart if she has a bottle that's sure to do, and sure to be harmless.
  claim if result is :sip(potion, _) {
    every bottle in game.satchel.bottles() {
      if surely_does(game, bottle.potion) and is_surely_harmless(game, bottle.potion) {
        hearts_after_sip(game, potion) == game.apprentice.hearts
      }
    }
  }

  // A sip that she isn't warned of never takes her last heart.
  claim if result is :sip(potion, none) and game.apprentice.hearts > 0 {
    hearts_after_sip(game, potion) > 0
  }

  // She's never sent to experiment, search or go back when the notebook is sure of a mix.
  claim every a in game.satchel.bottles() {
    every b in game.satchel.bottles() {
      if is_sure_mix(game, a.potion, b.potion) { result is :go | :sip(_, _) | :mix }
    }
  }

  // She's never told to do what the game would refuse, or to look for what isn't there.
  claim if game.ending is none {
    match result {
      :search => not game.cellar.bottles.is_empty()
      :experiment => not game.satchel.bottles().is_empty()
      :mix | :mix_to_learn => any a in game.satchel.bottles() {
        any b in game.satchel.bottles() {
          game.refusal(:mix(a.potion, b.potion, :straight)) is none
        }
      }
      :strongbox => game.cellar.fixtures.any((_, fixture) => fixture.reward is some(:bottle(_)))
      :out_of(_) | :cannot_mix => game.refusal(:turn_hourglass) is none
      :stuck => game.refusal(:turn_hourglass) == :no_sand
      :sip(_, _) | :go => true
    }
  }

  // First comes what's known to get her to the stairs, with the fewest things left to do.
  if is_way_open(game) { return :go }

  potions = game.satchel.potions()
  ready = potions.filter(potion => is_sure_to_do(game, potion))
  if safest(game, ready) is some(potion) { return :sip(potion, warning_for(game, potion)) }

  // Known ingredients may take two mixes, and one mix may be sure before she knows its ingredients.
  (supply, can_mix) = (supply_in(game, potions), can_mix_any(potions))
  if (supply is :complete and can_mix) or is_one_mix_away(game, potions) { return :mix }

  // Next come the ways to get further: the bottles that she has, and then those lying about. After
  // that she may know what each bottle does, but not which ingredient does what, so she mixes.
  if is_worth_experimenting(game, potions, supply) { return :experiment }
  if not game.cellar.bottles.is_empty() { return :search }
  if supply is :in_doubt and can_mix { return :mix_to_learn }

  // Her potions won't do, and there are no more lying about. Going back costs sand, so it's last.
  if may_open_strongbox(game, potions) { return :strongbox }
  if game.hourglass_left == 0 { return :stuck }
  if supply is :lacks(effect) { :out_of(effect) } else { :cannot_mix }
}

fn is_way_open(game: Game) -> Bool {
  claim result == any steps: Int { can_walk(game, game.cellar.stairs, steps) }

  reach =
    distances_by(game.apprentice.at, (from, to, step) => cellar_allows_step(game, from, to, step))
  if reach.get(game.cellar.stairs) is some(steps) {
    proof is_walked(game, reach, game.cellar.stairs, steps)
  }

  prove every steps: Int {
    if can_walk(game, game.cellar.stairs, steps) { reach.has(game.cellar.stairs) }
  } by {
    is_found(game, reach, game.cellar.stairs, steps)
  }

  reach.has(game.cellar.stairs)
}

// This goes by the cellar as it really is, whether or not it's on her map.
fn cellar_allows_step(game: Game, from: Point, to: Point, step: Int) -> Bool {
  cellar = game.cellar
  game.apprentice.effects_allow_step(cellar.plan.tile(from), cellar.plan.tile(to), step)
    and not cellar.fixtures.has(to)
}

fn is_sure_to_do(game: Game, potion: Potion) -> Bool {
  claim result == surely_does(game, potion)

  game.cellar.needs.all(effect => game.lab.notebook.forecast(potion, :certain).has(effect))
}

// A tie goes to the first.
fn safest(game: Game, potions: [Potion]) -> Potion? {
  claim if result is some(potion) {
    potions.has(potion) and every other in potions { is_as_safe(game, potion, other) }
  } else {
    potions.is_empty()
  }

  potions.min_by(potion => risk(harm_of(game, potion)))
}

table risk(hurts: Verdict) -> Int {
  :ruled_out => 0
  :possible  => 1
  :certain   => 2
}

// With hearts to spare she isn't warned, however sure it is to hurt.
fn warning_for(game: Game, potion: Potion) -> Warning? {
  if game.apprentice.hearts != 1 { return none }
  match harm_of(game, potion) {
    :ruled_out => none
    :possible => :may_faint
    :certain => :will_faint
  }
}

fn harm_of(game: Game, potion: Potion) -> Verdict {
  claim (result == :ruled_out) == is_surely_harmless(game, potion)
  claim (result == :certain) == surely_hurts(game, potion)

  game.lab.notebook.verdict(:potion_hurts(potion))
}

fn supply_in(game: Game, potions: [Potion]) -> Supply {
  (needs, notebook) = (game.cellar.needs, game.lab.notebook)
  carried = potions.flat_map(potion => [potion.first, potion.second])
  lacking = needs.first_where(effect => {
    not carried.any(ingredient => notebook.candidates(ingredient).has(effect))
  })

  if lacking is some(effect) { return :lacks(effect) }

  has_all =
    needs.all(effect => carried.any(ingredient => notebook.known_effect(ingredient) == effect))
  if has_all { :complete } else { :in_doubt }
}

fn can_mix_any(potions: [Potion]) -> Bool { potions.any(a => potions.any(b => a.can_mix_with(b))) }

fn is_one_mix_away(game: Game, potions: [Potion]) -> Bool {
  claim result == any a in potions {
    any b in potions { is_sure_mix(game, a, b) }
  }

  can_make(potions, made => is_sure_to_do(game, made))
}

// Returns true if one mix of two of these potions makes one that's wanted.
fn can_make(potions: [Potion], is_wanted: fn(Potion) -> Bool) -> Bool {
  potions.any(a => potions.any(b => {
    a.can_mix_with(b) and Pairing.all.any(pairing => {
      (first, second) = mix(a, b, pairing)
      is_wanted(first) or is_wanted(second)
    })
  }))
}

fn is_worth_experimenting(game: Game, potions: [Potion], supply: Supply) -> Bool {
  would_help = match supply {
    :in_doubt => true
    // All that she's missing is a bottle to mix with, so she looks for one first.
    :complete => game.cellar.bottles.is_empty()
    // No trial can turn up an effect that the notebook has ruled out.
    :lacks(_) => false
  }

  would_help and potions.any(potion => not game.lab.notebook.forecast(potion, :possible).is_empty())
}

// Returns true if a strongbox is still full, and the notebook doesn't rule out opening it with one
// of these potions, or with a mix of two. One mix is enough to free an effect that's canceled.
fn may_open_strongbox(game: Game, potions: [Potion]) -> Bool {
  is_full = game.cellar.fixtures.any((_, fixture) => fixture.reward is some(:bottle(_)))
  is_full
    and (potions.any(potion => may_open(game, potion))
      or can_make(potions, made => may_open(game, made)))
}

fn may_open(game: Game, potion: Potion) -> Bool {
  Effect.all.any(effect => {
    is_worked_by(:strongbox, effect)
      and game.lab.notebook.verdict(:potion_gives(potion, effect)) != :ruled_out
  })
}
