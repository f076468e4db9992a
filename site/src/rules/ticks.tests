import ./anatomy { center_of }

test "a tick pays once, however it's collected the second time" {
  var ticks = Ticks([
    Tick { patch: center_of(:rump), kind: :small },
    Tick { patch: center_of(:rump), kind: :small },
    Tick { patch: center_of(:belly), kind: :fat },
  ])
  expect ticks.collect(0, :pecked) and ticks.points == 10
  expect not ticks.collect(0, :snatched) and ticks.points == 10
  expect ticks.collect(2, :snatched) and ticks.points == 70
  expect ticks.tally() == Tally { collected: 2, total: 3 }
  expect ticks.tally_on(:rump) == Tally { collected: 1, total: 2 }
  expect ticks.tally_on(:belly).is_clean()
}
