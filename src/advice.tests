import ./app { App }
import ./player

test "the advice follows her from an empty satchel to the stairs, and to running out" {
  var app = App.new(1)
  expect advise(app.game) == :explore
  player.collect_bottles(edit app)
  expect advise(app.game) == :experiment

  var game = app.game
  key = game.satchel.bottles().first_where(bottle => bottle.doses == 3) else panic("no key bottle")
  spare = game.satchel.bottles().first_where(
    bottle => game.lab.law.observe(bottle.potion, [:warmth]).seen.is_empty() and bottle != key
  ) else panic("no harmless spare")
  game.act(:sip(key.potion))
  expect advise(game) == :go
  game.act(:sip(spare.potion))
  expect advise(game) == :sip(key.potion)

  for potion in [key.potion, key.potion, spare.potion] { game.act(:sip(potion)) }
  expect advise(game) == :out_of(:glowing)
}

test "she isn't sent back while she can get more from the strongbox" {
  var app = App.new(1)
  player.collect_bottles(edit app)
  (law, cellar) = (app.game.lab.law, app.game.cellar)
  box = cellar.fixtures.keys().first_where(at => cellar.fixtures[at].kind == :strongbox)
    else panic("no strongbox")
  player.walk_to(edit app, box.toward(:west))

  var game = app.game
  potions = game.satchel.bottles().map(bottle => bottle.potion)
  key = potions.first_where(potion => law.gives(potion, :glowing)) else panic("no key bottle")
  opener = potions.first_where(potion => law.gives(potion, :growth)) else panic("no growth")
  for potion in [key, key, key] + potions.filter(potion => potion != key) { game.act(:sip(potion)) }
  expect game.satchel.doses_of(key) == 0 and game.hourglass_left == 3
  expect advise(game) is not :out_of(_)

  game.act(:pour(opener))
  expect advise(game) == :sip(key)
}
