// What each menu lists, what picking a line of it does, and why it may not open.
import ./action { Action, Refusal }
import ./chart { Journey }
import ./game { Game }
import ./journey { chart_of }
import ./potion { Pairing, Potion, mix }

pub type Menu = bottles(Purpose) | places

// What a bottle is being chosen for.
pub type Purpose =
  | browse
  | sip
  | splash
  | pour
  | mix_first
  | mix_second(Potion)
  | mix_result(Potion, Potion)

// What picking a line does.
pub type Choice = close | open(Menu) | act(Action) | set_out(Journey)

// Why a menu won't open.
pub type Obstacle = empty_satchel | nothing_to_mix | no_places | refused(Refusal)

// One for each line of the menu.
pub fn choices(game: Game, menu: Menu) -> List<Choice> {
  match menu {
    :bottles(purpose) => potions_for(game, purpose).map(potion => choice_of(purpose, potion))
    :places => chart_of(game).places().map(place => Choice.set_out(:go_to(place)))
  }
}

// Her bottles are listed in the reverse of the satchel's order, so a potion that she has never had
// before comes first.
pub fn potions_for(game: Game, purpose: Purpose) -> List<Potion> {
  carried = game.satchel.potions().reversed()
  match purpose {
    :browse | :sip | :splash | :pour => carried
    :mix_first => carried.filter(first => carried.any(second => first.can_mix_with(second)))
    :mix_second(first) => carried.filter(second => first.can_mix_with(second))
    :mix_result(a, b) =>
      Pairing.all.flat_map(pairing => [mix(a, b, pairing).0, mix(a, b, pairing).1])
  }
}

fn choice_of(purpose: Purpose, potion: Potion) -> Choice {
  match purpose {
    :browse => :close
    :sip => :act(:sip(potion))
    :splash => :act(:splash(potion))
    :pour => :act(:pour(potion))
    :mix_first => :open(:bottles(:mix_second(potion)))
    :mix_second(first) => :open(:bottles(:mix_result(first, potion)))
    :mix_result(a, b) => :act(:mix(a, b, way_to_make(potion, a, b).0))
  }
}

// Returns how to mix two potions so as to get the `wanted` one, and what the rest becomes.
pub fn way_to_make(wanted: Potion, a: Potion, b: Potion) -> (Pairing, Potion) {
  for pairing in Pairing.all {
    (first, second) = mix(a, b, pairing)
    if first == wanted { return (pairing, second) }
    if second == wanted { return (pairing, first) }
  }

  panic("the menu lists only what these two can make")
}

// A menu opens unless it's empty, or the game would refuse its actions. She has the doses for each
// line, so it would refuse all of them or none, and the first line answers for the rest.
pub fn why_not_open(game: Game, menu: Menu) -> Obstacle? {
  match choices(game, menu).first() {
    some(:act(action)) => :refused(try game.refusal(action))
    some(:close | :open(_) | :set_out(_)) => none
    none if menu is :places => :no_places
    none => if game.satchel.potions().is_empty() { :empty_satchel } else { :nothing_to_mix }
  }
}
