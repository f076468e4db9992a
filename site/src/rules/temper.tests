// Runs the clock in slices of 10 ms, and returns the blows that land.
fn pass(edit temper: Temper, ms: Int) -> List<Aim> {
  var blows = List<Aim>()
  for _ in 0..ms / 10 {
    if temper.advance(10) is some(aim) { blows.push(aim) }
  }

  blows
}

test "an itch just short of its patience is put up with" {
  var temper = Temper(:dozy)
  temper.tickle(:rump, 1899)
  expect pass(edit temper, 20_000).is_empty()
  temper.tickle(:rump, 1)
  expect pass(edit temper, 20_000) == [Aim { move: :tail_swipe, spot: :rump }]
}

test "it deals with its itches from the worst down, and an ear counts double" {
  var temper = Temper(:thistle)
  temper.tickle(:belly, 1500)
  temper.tickle(:withers, 1900)
  temper.tickle(:far_ear, 1000)
  expect pass(edit temper, 30_000) == [
    Aim { move: :head_toss, spot: :far_ear },
    Aim { move: :shrug, spot: :withers },
    Aim { move: :roll, spot: :belly },
  ]
}

test "of two equal itches, both are answered in turn" {
  var temper = Temper(:thunder)
  temper.tickle(:neck, 1000)
  temper.tickle(:rump, 1000)
  expect pass(edit temper, 10_000).map(aim => aim.spot) == [:rump, :neck]
}

test "the aim holds through the wind-up, even if another spot comes to itch more" {
  var temper = Temper(:dozy)
  temper.tickle(:rump, 2000)
  _ = pass(edit temper, 1800)
  aim = Aim { move: :tail_swipe, spot: :rump }
  expect temper.mood == :winding_up(aim)
  temper.tickle(:face, 9000)
  expect pass(edit temper, 1490).is_empty() and temper.mood == :winding_up(aim)
  expect pass(edit temper, 170) == [aim]
}

test "if a shrug doesn't cure its back, it rolls" {
  var temper = Temper(:dozy), tried = List<Text>()
  for _ in 0..3 {
    temper.tickle(:back, 2000)
    for aim in pass(edit temper, 10_000) { tried.push(aim.move.name) }
  }

  expect tried == ["shrug", "roll", "shrug"]
}

// How long each mood lasts, from a calm start to the end of the first move.
fn timetable(buffalo: Buffalo, spot: Spot) -> List<Int> {
  var temper = Temper(buffalo), times = List<Int>(), time = 0
  temper.tickle(spot, 5000)
  for _ in 0..1000 {
    mood = copy temper.mood
    _ = temper.advance(10)
    time += 10
    if temper.mood != mood { times.push(replace(edit time, 0)) }
  }

  times
}

test timetable {
  :dozy, :rump    => [1800, 1500, 160, 700]
  :dozy, :belly   => [1800, 2100, 200, 4200]
  :thistle, :face => [1200, 1200, 180, 800]
  :thunder, :back => [600, 800, 120, 700]
}

test "each buffalo is touchier than the last, and has more ticks" {
  for i in 1..Buffalo.all.size {
    (last, next) = (Buffalo.all[i - 1], Buffalo.all[i])
    expect next.patience < last.patience and next.wind_up < last.wind_up and next.rest < last.rest
    expect next.tick_count > last.tick_count
  }
}
