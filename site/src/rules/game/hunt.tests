// Tugging and snatching ticks, and passing over the buried ones.
import ../anatomy { center_of }
import ../vector { at }

test "a small tick comes out at once, and a fat one takes tugging that gripping interrupts" {
  var game = day_with([(-120.0, -440.0, :small), (-100.0, -440.0, :fat)])
  expect hold(edit game, Controls {}, 260) == [:collected(0)] and game.score() == 10
  expect hold(edit game, Controls {}, 500).is_empty()
  expect hold(edit game, Controls { grip: true }, 100).is_empty()
  expect not hold(edit game, Controls {}, 1280).has(:collected(1))
  expect hold(edit game, Controls {}, 20) == [:collected(1)] and game.score() == 40
}

test "a tick is pecked from within 34 units, and no further" {
  var game = day_with([(-153.0, -452.0, :small), (-85.0, -452.0, :small)])
  expect hold(edit game, Controls {}, 1000) == [:collected(0)]
}

test "of two ticks in reach it tugs at the nearer, and turning to the other starts afresh" {
  var game = day_with([(-95.0, -440.0, :fat), (-130.0, -440.0, :fat)])
  _ = hold(edit game, Controls {}, 600)
  expect game.tug == Tug { tick: 1, elapsed: 600 }
  _ = hold(edit game, Controls { steer: at(1, 0) }, 100)
  expect game.tug == Tug { tick: 0, elapsed: 40 }
}

test "tugging tickles the tick's spot, even from the next one" {
  var game = day_with([(-152.0, -452.0, :small), (-175.0, -452.0, :fat)])
  _ = hold(edit game, Controls { steer: at(-1, 0) }, 300)
  expect game.bird.patch()?.spot() == :back
  _ = hold(edit game, Controls {}, 500)
  expect itches_of(game) == [(:rump, 540), (:back, 560)]
}

test "a launched bird snatches a tick for double, and a hopping one doesn't" {
  var hopping = day_with([(-120.0, -500.0, :fat)]), launched = copy hopping
  _ = hopping.advance(Controls { hop: true }, 20)
  _ = hold(edit hopping, Controls {}, 1000)
  expect hopping.score() == 0

  launched.temper.tickle(:back, 5000)
  _ = hold(edit launched, Controls {}, 4000)
  expect launched.score() == 60 and launched.launches == 1
}

test "a launched bird snatches from within 46 units, and no further" {
  // A shrug throws it straight up, past these two.
  var game = day_with([(-164.0, -620.0, :small), (-72.0, -620.0, :small)])
  game.temper.tickle(:back, 5000)
  events = hold(edit game, Controls {}, 4500)
  expect events.has(:collected(0)) and not events.has(:collected(1)) and game.score() == 20
}

test "a buried tick isn't tugged, and doesn't keep the bird from one that's further off" {
  var game = day_with([])
  game.mud = Mud([:ribs])
  perch(edit game, Patch { part: :body, point: at(-58, -305) })
  bird = game.bird.patch() else panic("the bird isn't clinging")
  buried = Tick { patch: Patch { ..bird, point: bird.point + at(15, 0) }, kind: :small }
  free = Tick { patch: Patch { ..bird, point: bird.point - at(32, 0) }, kind: :small }
  game.ticks = Ticks([buried, free])
  expect [bird.spot(), buried.patch.spot(), free.patch.spot()] == [:flank, :ribs, :flank]

  expect hold(edit game, Controls {}, 240).is_empty()
  expect hold(edit game, Controls {}, 20) == [:collected(1)] and game.score() == 10
  expect game.rap is none
  expect hold(edit game, Controls {}, 500) == [:knocked, :knocked] and game.tug is none
  expect itches_of(game) == [(:flank, 260), (:ribs, 500)] and not game.is_over()
}

test "a launched bird that swoops over a buried tick leaves it, and snatches the free one beside it" {
  for is_crusted in [false, true] {
    var game = day_with([(-45.0, -305.0, :small), (-90.0, -305.0, :small)])
    game.mud = Mud(if is_crusted { [:ribs] } else { [] })
    perch(edit game, center_of(:back))
    game.temper.tickle(:back, 5000)
    while not game.bird.is_launched() { _ = game.advance(Controls {}, 20) }
    _ = hold(edit game, Controls { steer: at(0, 1) }, 3500)
    expect game.ticks.all[0].fate == if is_crusted { :biting } else { :snatched }
    expect game.ticks.all[1].fate == :snatched
  }
}
