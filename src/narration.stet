// Puts the game's events into words.
import extra/tui { Run }
import ./game { Event, Game, Refusal, Trial }
import ./law { Effect }
import ./notebook { Lesson }
import ./plan { Tile }
import ./potion { Potion }
import ./styles { bad, faint, heading, insight, plain }

pub const cellar_names = [
  "The Root Cellar",
  "The Pickling Vaults",
  "The Failed Experiments",
  "The Very Failed Experiments",
  "The Wine Cellar",
]

const arrivals = [
  "\"Just fetch a bottle of the red,\" said the wizard. The door has locked behind you, and nothing down here has a label.",
  "The air stings of vinegar. What you need is here, but it shares a bottle with its opposite. Mixing could free it.",
  "Scorch marks, and small sticky footprints. One sip will have to do two things at once.",
  "The wizard has chalked NO on the wall, and underlined it. Both of the things that you need have been canceled.",
  "Dust, oak and cobwebs: the wine at last. The two bottles that you need won't mix, unless a third one helps.",
]

// Joins words as in "a, b and c".
pub fn listed(words: [Text]) -> Text {
  last = words.last() else return ""
  if words.size == 1 { last } else { "{words[..words.size - 1].join(", ")} and {last}" }
}

pub fn effect_list(effects: [Effect]) -> Text { listed(effects.map(effect => "{effect.name}")) }

fn potion_name(potion: Potion) -> Run {
  Run { text: "{potion.color().name} {potion.recipe()}", style: styles.of_color(potion.color()) }
}

fn say(text: Str) -> Run { Run { text, style: plain } }

pub fn aside(text: Str) -> List<Run> { [Run { text, style: plain }] }

// Tells what the latest action led to, as one paragraph.
pub fn tell_news(game: Game) -> List<Run> { game.news.flat_map(event => tell(event) + [say(" ")]) }

fn tell(event: Event) -> List<Run> {
  match event {
    // Saying so at each bump into a wall would push the useful lines off the screen.
    :refused(:blocked(:wall)) => []
    :refused(reason) => aside(excuse(reason))
    :arrived(depth) => [Run { text: arrivals[depth], style: heading }]
    :found(bottle) => [
      say("You find {bottle.doses.with_noun("dose", "doses")} of something "),
      Run { text: bottle.potion.color().name, style: styles.of_color(bottle.potion.color()) },
      say(" that smells of {bottle.potion.smell()}."),
    ]
    :tried(trial) =>
      tell_trial(trial) + [Run { text: " {tell_lesson(trial.lesson)}", style: insight }]
    :mixed(first, second) => [
      say("You swirl two doses together, and they part as one of "),
      potion_name(first),
      say(" and one of "),
      potion_name(second),
      say("."),
    ]
    :wore_off => [say("The potion wears off.")]
  }
}

pub table excuse(reason: Refusal) -> Str {
  :expedition_over    => "The expedition is over."
  :blocked(:chasm)    => "You can't see the bottom. You'd have to be floating."
  :blocked(:crack)    => "A mouse could get through. You'd have to shrink."
  :blocked(:darkness) => "This darkness eats candle flames. You'd have to be glowing."
  :blocked(_)         => "That's solid stone."
  :too_alike          => "Potions that share an ingredient won't mix."
  :no_dose            => "You have none of that."
  :inside_barrier     => "This is no place to change what you are. Get to ordinary floor first."
}

table feeling(effect: Effect) -> Str {
  :floating  => "Your feet leave the floor"
  :heaviness => "Your legs turn to lead"
  :shrinking => "Your hat drops over you like a tent"
  :growth    => "Your head meets the ceiling"
  :glowing   => "You shine like a lamp"
  :gloom     => "Shadows wrap you up"
  :heat      => "It scalds you all the way down"
  :frost     => "It freezes your teeth"
}

fn tell_trial(trial: Trial) -> List<Run> {
  seen = trial.observation.seen
  outcome = if seen.is_empty() {
    "Nothing at all: its ingredients must cancel."
  } else {
    seen.map(effect => "{feeling(effect)} ({effect.name}).").join(" ")
  }

  [say("You sip the "), potion_name(trial.observation.potion), say(". {outcome}")]
}

fn tell_lesson(lesson: Lesson) -> Text {
  dropped = lesson.theories_before - lesson.theories_after
  if dropped == 0 { return "You knew that already." }

  var text = if lesson.identified.is_empty() {
    "You cross out {dropped.with_commas()} {if dropped == 1 { "theory" } else { "theories" }}."
  } else {
    "So {listed(lesson.identified.map(((ingredient, effect)) => "{ingredient.name} is {effect.name}"))}!"
  }

  if not lesson.clearer.is_empty() {
    text.add(
      " That tells you about {lesson.clearer.size.with_noun("other bottle", "other bottles")}."
    )
  }

  text
}
