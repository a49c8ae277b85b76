import ./app { App }
import ./player

test "the advice follows her from an empty satchel to the stairs, and to running out" {
  var app = App.new(1)
  expect advise(app.game) == :explore
  player.collect_bottles(edit app)
  expect advise(app.game) == :experiment

  var game = app.game
  key = game.satchel.bottles().first_where(bottle => bottle.doses == 3) else panic("no key bottle")
  spare = game.satchel.bottles().first_where(
    bottle => game.lab.law.observe(bottle.potion, [:warmth]).seen.is_empty() and bottle != key
  ) else panic("no harmless spare")
  game.act(:sip(key.potion))
  expect advise(game) == :go
  game.act(:sip(spare.potion))
  expect advise(game) == :sip(key.potion)

  for potion in [key.potion, key.potion, spare.potion] { game.act(:sip(potion)) }
  expect advise(game) == :out_of(:glowing)
}
