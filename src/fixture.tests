import ./potion { Potion }

fn effects_that_work(kind: FixtureKind) -> List<Effect> {
  Effect.all.filter(effect => {
    var fixture = Fixture.new(kind, Bottle { potion: Potion.of(:mint, :clove), doses: 2 })
    fixture.undergo([effect]) is not none
  })
}

test "each object gives its reward to just these effects" {
  expect effects_that_work(:cauldron) == [:heat]
  expect effects_that_work(:lantern) == [:glowing, :heat]
  expect effects_that_work(:strongbox) == [:shrinking, :growth]
}
