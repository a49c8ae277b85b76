import ./app { App }
import ./openings { nine_bottles }
import ./screens {
  advice_row, app_after, lines_after, satchel_listed, screen_after, words_beside_map,
}

// The words of each line of the panel beside the map, below its title.
fn panel(app: App) -> List<List<Text>> {
  lines_after(app, "")[11..=advice_row].map(line => words_beside_map(line))
}

test "the panel beside the map lists six bottles, and counts the rest" {
  (more_keys, first, rest) = each(("", "honey+mint", 3), ("o", "lemon+garlic", 4))
  app = app_after(nine_bottles + more_keys, expedition: 55)
  lines = panel(app)
  expect app.game.satchel.bottles().size == 6 + rest and lines[0][0] == first
  expect lines[..6].map(words => words[..2].join(" ")) == satchel_listed(app)[..6]
  expect lines[6].join(" ") == "and {rest} more (press i)"
  if more_keys == "" { expect lines[5][0] == "clove+garlic" }
}

test "a bottle that's emptied and refilled goes back to its old place" {
  var app = app_after("ooo", expedition: 11)
  expect satchel_listed(app).last() == "clove+lemon ×2"
  expect not screen_after(edit app, "s3s3").contains("clove+lemon   ×")

  _ = screen_after(edit app, "m111")
  expect satchel_listed(app)
    == ["brine+anise ×1", "lemon+anise ×1", "clove+brine ×2", "clove+lemon ×1"]
}
