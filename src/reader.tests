// Reads trials back from the words that the player sees, with none of the code that wrote them.
import ./creature { Species }
import ./event { Subject, Trial }
import ./fixture { FixtureKind }
import ./law { Effect, Law, Observation, Trait }
import ./notebook { Lesson }
import ./potion { Ingredient, Potion, potions_of }

// What each subject is called, and what it can show.
pub const subjects: List<(Subject, Text, List<Trait>)> = [
  (:apprentice, "yourself", [:weight, :stature, :light, :warmth]),
  (:creature(:cheese), "the feral cheese", [:stature, :warmth]),
  (:creature(:bookbat), "the bookbat", [:weight, :light]),
  (:creature(:newt), "the ink newt", [:stature, :light]),
  (:creature(:teapot), "the biting teapot", [:weight, :warmth]),
  (:creature(:mop), "the rabid mop", [:weight, :stature]),
  (:fixture(:cauldron), "the cauldron", [:weight, :warmth]),
  (:fixture(:lantern), "the lantern", [:light, :warmth]),
  (:fixture(:strongbox), "the strongbox", [:weight, :stature]),
]

// Every potion on every subject, which gives every outcome that a trial can have.
pub fn all_trials() -> List<Trial> {
  law = Law { effects: Effect.all }
  lesson = Lesson { theories_before: 1, theories_after: 1, identified: [], clearer: [] }
  everyone = [Subject.apprentice]
    + Species.all.map(species => Subject.creature(species))
    + FixtureKind.all.map(kind => Subject.fixture(kind))
  everyone.flat_map(subject => potions_of(Ingredient.all).map(potion => {
    Trial { subject, observation: law.observe(potion, subject.watched()), lesson }
  }))
}

fn words_in(text: Str) -> List<Text> {
  var spaced = copy text
  for mark in ["+", ",", ".", "(", ")", ":", "!"] { spaced = spaced.replace(mark, " ") }
  spaced.words().map(word => "{word}")
}

pub fn effects_in(text: Str) -> List<Effect> {
  words_in(text).filter_map(word => Effect.from_name(word))
}

fn traits_in(text: Str) -> List<Trait> { words_in(text).filter_map(word => Trait.from_name(word)) }

pub fn potion_in(text: Str) -> Potion {
  [a, b] = words_in(text).filter_map(word => Ingredient.from_name(word))
    else panic("this doesn't name one potion: {text}")
  Potion.of(a, b)
}

pub fn subject_in(text: Str) -> (Subject, List<Trait>) {
  [(subject, _, traits)] =
    subjects.filter(row => text.contains(row.1)) else panic("this doesn't name one subject: {text}")
  (subject, traits)
}

// Reads the log's sentences about a trial, up to the lesson that's drawn from it.
pub fn read_log(paragraph: Str) -> (Subject, Observation) {
  (deed, some(rest)) = paragraph.cut('.') else panic("this isn't a sentence: {paragraph}")
  outcome = rest.cut_text(" So ").0.cut_text(" You cross out ").0.cut_text(" You knew ").0
  (subject, shown) = subject_in(if deed.starts_with("You sip ") { "yourself" } else { deed })
  expect deed.starts_with(match subject {
    :apprentice => "You sip "
    :creature(_) => "You splash "
    :fixture(_) => "You pour "
  })

  says_unchanged = outcome.starts_with(" No change in its ")
  seen = effects_in(outcome)
  expect seen.is_empty() == (says_unchanged or outcome.starts_with(" Nothing at all"))
  watched = if says_unchanged { traits_in(outcome) } else { shown }
  (subject, Observation { potion: potion_in(deed), watched, seen })
}

// Reads one of the trials on the notebook's page.
pub fn read_row(row: Str) -> (Subject, Observation) {
  (subject, shown) = subject_in(row)
  seen = effects_in(row)
  expect seen.is_empty() == row.contains("no change")
  watched = if subject is :apprentice { shown } else { traits_in(row) }
  (subject, Observation { potion: potion_in(row), watched, seen })
}
