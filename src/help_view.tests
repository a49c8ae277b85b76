import ./screens { key_row, lines_after, screen_from_start }

test "the help fits on the screen" {
  text = screen_from_start("?")
  expect text.contains(each("Opposites cancel", "So does fainting.", "rabid mop"))
    and not text.contains("…")
  expect screen_from_start("?x") == screen_from_start("")
}

test "the key line and the help show every key between them" {
  app = App.new(1)
  expect lines_after(app, "")[key_row]
    == "o explore g go s sip t splash p pour m mix n notebook r hourglass ? help q quit"

  help = lines_after(app, "?")
  expect help[6..17].map(line => "{line.cut(' ').0}").join(" ") == "arrows, o g s t p m n i r u"
  expect help[5].ends_with("but it slows you down.") and help[16].ends_with("a splash or a pour.")
  expect help[22].contains("$ strongbox") and help[key_row] == "any key go back"
}
