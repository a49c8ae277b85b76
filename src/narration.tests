import ./reader

fn told(trial: Trial) -> Text { tell(:tried(trial)).map(run => run.text).join("") }

test "the log tells every trial just as the notebook records it" {
  for trial in reader.all_trials() {
    expect reader.read_log(told(trial)) == (trial.subject, trial.observation)
  }
}

test "a trial fits in the two rows that the log keeps of a long turn" {
  for trial in reader.all_trials() { expect tui.wrap(tell_trial(trial), 80).size <= 2 }
}

// A word that fits the effect on herself, on a creature and on an object.
table telltales(effect: Effect) -> (Str, Str, Str) {
  :floating  => ("leave the floor", "drifts", "hovers")
  :heaviness => ("lead", "pinned", "cracks")
  :shrinking => ("tent", "between two flagstones", "dwindles")
  :growth    => ("ceiling", "twice the size", "swells")
  :glowing   => ("shine", "shines", "lights up")
  :gloom     => ("Shadows", "shadow", "black")
  :heat      => ("scalds", "steam", "sizzles")
  :frost     => ("freezes", "freezes", "icicles")
}

test "the log describes the effects that showed, and no others" {
  for trial in reader.all_trials() {
    described = Effect.all.filter(effect => told(trial).contains(match trial.subject {
      :apprentice => telltales(effect).0
      :creature(_) => telltales(effect).1
      :fixture(_) => telltales(effect).2
    }))

    expect described == trial.observation.seen
  }
}

test "a lesson says what was worked out, or else how much was crossed out" {
  nothing = Lesson { theories_before: 1440, theories_after: 1440, identified: [], clearer: [] }
  expect tell_lesson(nothing) == "You knew that already."
  expect tell_lesson(Lesson { ..nothing, theories_after: 1439 }) == "You cross out 1 theory."
  expect tell_lesson(Lesson {
    ..nothing,
    theories_after: 120,
    identified: [(:clove, :floating), (:honey, :gloom), (:mint, :heat)],
    clearer: [Potion.of(:mint, :anise)],
  })
    == "So clove is floating, honey is gloom and mint is heat! That tells you about 1 other bottle."
}
