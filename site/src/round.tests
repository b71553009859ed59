import ./menu { Dish }
import ./strip { fresh }

test "a round has plates once it's rolled, and a verdict once it's served" {
  var round = Round(:dish(:smile), Dish.smile.order().recipe)
  round.finish_serving()
  expect round.plates() is none and round.verdict() is none
  round.roll()
  expect round.plates() is not none and round.verdict() is none
  round.finish_serving()
  expect round.verdict()?.percent() == 100
  round.unroll()
  expect round.plates() is none and round.verdict() is none
}

test "only a flat chapati can be worked on" {
  var round = Round(:own, [fresh(:egg, 100)])
  round.work(bench => bench.lay(:tomato))
  round.roll()
  round.work(bench => bench.clear())
  expect round.bench.layout.map(strip => strip.filling) == [:egg, :tomato]
}
