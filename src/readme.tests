import ./app { App }
import ./screens { screen_after }

// The keys of each step, and what the screen then shows.
const steps: List<(Text, List<Text>)> = [
  ("", ["The stairs need glowing", "40,320 theories"]),
  ("o", ["smells of honey and mint"]),
  ("s1", ["♥♥♥♥♥·", "honey   growth or frost", "mint    growth or frost", "1,440 theories"]),
  ("o", ["The potion wears off."]),
  ("o", ["smells of mint and anise"]),
  ("s1", ["♥♥♥♥··", "So honey is growth, mint is frost and anise is glowing!"]),
  ("oo", ["pepper+honey", "%%%%", "Sip mint+anise when you're close."]),
  ("g2", ["%@"]),
  ("s2", ["glow+frost 29", "The way is open!"]),
  ("g1", ["2/5 The Pickling Vaults", "honey   growth", "mint    frost", "anise   glowing"]),
]

test "the example in README.md runs as shown" {
  var app = App.new(184)
  for (keys, phrases) in steps {
    text = screen_after(edit app, keys)
    for phrase in phrases { expect text.contains(phrase) }
  }
}
