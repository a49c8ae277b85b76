// What she can do with a turn, and why the game may refuse it.
import ./fixture { Fixture }
import ./plan { Direction, Tile }
import ./potion { Pairing, Potion }

pub type Action =
  | walk(Direction)
  | wait
  | sip(Potion)
  | splash(Potion)
  | pour(Potion)
  | mix(Potion, Potion, Pairing)
  | turn_hourglass

// The potion that's sipped, splashed or poured.
pub spec fn Action.tried(self) -> Potion? {
  match self {
    :sip(potion) | :splash(potion) | :pour(potion) => potion
    :walk(_) | :wait | :mix(_, _, _) | :turn_hourglass => none
  }
}

pub type Refusal =
  | expedition_over
  | blocked(Tile)
  | in_the_way(Fixture)
  | no_dose
  | nothing_to_splash
  | nothing_to_pour_on
  | inside_barrier
  | too_alike
  | no_sand
  | forgot_wine
  | nothing_to_take_back
  | trial_is_final
