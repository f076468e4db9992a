import ./anatomy { Part, center_of }
import ./moves { Spot, aim_at }
import ./pose { standing }
import ./posture { Posture, posture_of }
import ./scatter { scatter }
import ./temper { Temper }

fn bird_on(spot: Spot) -> Bird { Bird { stance: :clinging(center_of(spot)) } }

// Holds the controls on a buffalo that stands still, and returns all that the bird does but step.
fn hold(edit bird: Bird, controls: Controls, ms: Int) -> List<Deed> {
  pose = standing()
  var deeds = List<Deed>()
  for i in 0..ms / 10 {
    deed =
      bird.advance(pose, Controls { ..controls, hop: controls.hop and i == 0 }, 10) else continue
    if deed != :stepped { deeds.push(deed) }
  }

  deeds
}

fn steering(x: F64, y: F64) -> Controls { Controls { steer: at(x, y) } }

fn spot_of(bird: Bird) -> Spot? { bird.patch().map(patch => patch.spot()) }

test "it begins the day on the hide" {
  expect Bird().patch() is some(patch) and patch.part.outline().contains(patch.point)
}

test "it scrambles at 105 units a second, and not at all while it grips" {
  var bird = bird_on(:flank)
  _ = hold(edit bird, steering(1, 0), 1000)
  expect (bird.position(standing()).x - -30.0).abs() < 0.01
  before = copy bird
  _ = hold(edit bird, Controls { steer: at(1, 0), grip: true }, 1000)
  expect bird == before
}

test "it can get under the belly, and can't walk off it" {
  var bird = bird_on(:back)
  expect hold(edit bird, steering(0, 1), 8000).is_empty()
  expect spot_of(bird) == :belly and bird.position(standing()).y > -145.0
}

test "it can scramble from the face out to the tip of the far ear" {
  var bird = bird_on(:face)
  _ = hold(edit bird, steering(0, -1), 200)
  _ = hold(edit bird, steering(1, 0), 4000)
  expect bird.patch() is some(patch) and patch.part == :far_ear and patch.point.x > 160.0
}

test "a hop along the back comes down on the back" {
  var bird = Bird()
  expect hold(edit bird, Controls { steer: at(-1, 0), hop: true }, 700) == [:hopped, :landed]
  expect spot_of(bird) == :rump
}

test "it has three flaps, and gets them back by landing" {
  var bird = Bird(), deeds = List<Deed>()
  for _ in 0..6 { deeds += hold(edit bird, Controls { hop: true }, 100) }
  deeds += hold(edit bird, Controls {}, 2000)
  for _ in 0..2 { deeds += hold(edit bird, Controls { hop: true }, 100) }
  expect deeds == [:hopped, :flapped, :flapped, :flapped, :landed, :hopped, :flapped]
}

test "a swoop passes the hide and ends in the dust, and the bird then makes its way back" {
  var bird = Bird()
  expect hold(edit bird, Controls { steer: at(0, 1), hop: true }, 2500) == [:hopped, :fell]
  expect hold(edit bird, Controls { hop: true }, 2800).is_empty() and bird.stance is :fallen(_)
  expect hold(edit bird, Controls {}, 1500) == [:landed] and spot_of(bird) == :back
}

test "gripping catches hold of the hide in the middle of a swoop" {
  var bird = Bird()
  _ = hold(edit bird, Controls { steer: at(0, 1), hop: true }, 1200)
  expect hold(edit bird, Controls { steer: at(0, 1), grip: true }, 10) == [:landed]
  expect spot_of(bird) == :flank
}

test "a swipe launches it to the face, and a toss to the rump" {
  var bird = bird_on(:haunch)
  expect bird.take_blow(Aim { move: :tail_swipe, spot: :haunch }, standing(), false)
  expect hold(edit bird, Controls {}, 3000) == [:landed] and spot_of(bird) == :face
  expect bird.take_blow(Aim { move: :head_toss, spot: :far_ear }, standing(), false)
  expect hold(edit bird, Controls {}, 3000) == [:landed] and spot_of(bird) == :rump
}

test "mud halves its speed and stops it from fluttering, for three seconds" {
  var bird = bird_on(:back)
  _ = bird.advance(Pose(Posture { kneel: 1.0, roll: 1.0 }, 0.0, 0.0), Controls {}, 10)
  _ = hold(edit bird, steering(-1, 0), 1000)
  expect (bird.position(standing()).x - -112.5).abs() < 0.01
  expect hold(edit bird, Controls { hop: true }, 100) == [:hopped]
  expect hold(edit bird, Controls { hop: true }, 1890) == [:landed] and bird.is_muddy()
  _ = hold(edit bird, Controls {}, 10)
  expect not bird.is_muddy()
}

// Leaves a bird alone on a patch while the buffalo answers an itch, and says whether it falls.
fn falls_when_thrown(patch: Patch, itchy: Spot, walked: F64) -> Bool {
  var bird = Bird { stance: :clinging(patch) }, temper = Temper(:thunder)
  temper.tickle(itchy, 5000)
  for i in 0..300 {
    blow = temper.advance(20)
    pose = Pose(posture_of(temper), walked + F64(i), F64(i) / 50.0)
    if blow is some(aim) { expect bird.take_blow(aim, pose, false) }
    if bird.advance(pose, Controls {}, 20) == :fell { return true }
  }

  false
}

test "wherever it's launched from, a bird that does nothing comes down on the hide" {
  for seed in 0..4 {
    for tick in scatter(54, seed).all {
      walked = F64(seed) * 37.0
      expect not falls_when_thrown(tick.patch, tick.patch.spot(), walked)
      expect not falls_when_thrown(tick.patch, :belly, walked)
    }
  }
}

test "a fall costs 3.5 seconds, whatever is pressed" (hop: Bool, grip: Bool) {
  var bird = Bird { stance: :fallen(Fall { position: at(0, 0) }) }
  controls = Controls { steer: at(0, -1), hop, grip }
  expect hold(edit bird, controls, 3490).is_empty() and bird.stance is :fallen(_)
  _ = hold(edit bird, controls, 10)
  expect bird.stance is :flying(flight) and not flight.is_launched
}

test "a bird that comes back from a fall lands on the hide, whatever the buffalo is doing" (
  itchy: Spot,
) {
  for delay in 0..400 {
    var bird = Bird { stance: :fallen(Fall { position: at(0, 0), elapsed: 3490 }) }
    var temper = Temper(:thunder)
    temper.tickle(itchy, 5000)
    for _ in 0..delay { _ = temper.advance(20) }
    var deed: Deed? = none, i = delay
    while deed is none {
      i += 1
      _ = temper.advance(20)
      deed = bird.advance(Pose(posture_of(temper), F64(i), F64(i) / 50.0), Controls {}, 20)
    }

    expect (delay, deed) == (delay, some(Deed.landed))
  }
}

test "it can hop out from skin that's sunk below the earth" {
  wallowing = Pose(Posture { kneel: 1.0, roll: 1.0 }, 0.0, 0.0)
  var bird = Bird { stance: :clinging(Patch { part: :body, point: at(160, -510) }) }
  expect bird.position(wallowing).y > 30.0
  expect bird.advance(wallowing, Controls { hop: true }, 10) == :hopped
  for _ in 0..20 { expect bird.advance(wallowing, Controls {}, 10) is none }
}

test "a bird by a walking hoof doesn't get muddy" {
  var bird = Bird { stance: :clinging(Patch { part: :hind_shin, point: at(100, 0) }) }
  expect bird.position(standing()).y > -40.0
  _ = hold(edit bird, Controls {}, 100)
  expect not bird.is_muddy()
}

test "even from the very edge of the hide, each blow that throws an idle bird lands it" (
  part: Part,
) {
  edge = part.outline().points
  for i in 0..edge.size by 4 {
    patch = Patch { part, point: edge[i] }
    for itchy in Spot.all {
      if not aim_at(itchy, none).shakes(patch.spot()) { continue }
      expect not falls_when_thrown(patch, itchy, F64(i) * 11.0)
    }
  }
}

// Raps and the advice go by `is_staying`. So do the claims, which would cover less if it were true
// less often.
test "a bird stays put unless it hops, or steers without gripping" {
  expect Controls {}.is_staying() and Controls { grip: true }.is_staying()
  expect Controls { steer: at(1, 0), grip: true }.is_staying()
  expect not steering(1, 0).is_staying() and not Controls { hop: true, grip: true }.is_staying()
}
