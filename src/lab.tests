import ./law { Effect }
import ./satchel { Bottle }

test "a trial uses one dose, and goes in the notebook" {
  potion = Potion.of(:clove, :honey)
  var lab = Lab.new(Law { effects: Effect.all }), satchel = Satchel.new()
  satchel.pick_up(Bottle { potion, doses: 3 })

  observation = lab.try_dose(edit satchel, potion, [:weight])
  expect observation.seen == [:floating] and lab.notebook.observations == [observation]
  expect satchel.doses_of(potion) == 2
  expect lab.notebook.forecast(potion, :certain) == [:floating]
}
