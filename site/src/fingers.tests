// Fingers and the mouse, on the open picture and on Hop and Grip.
import test_tabs { css, wait }
import ./helpers { bird_on_body, bird_position, hold_key, is_bird, start_day }
import ./rules/vector { at }

with test_tabs

test "the bird scrambles to a pointer that's held down, and ignores one that isn't" {
  set_time_limit(120s)
  tab = start_day(window: (1000, 800))
  wait(1500ms)
  tab.point_at(css(".scene"), -60.0, -370.0)
  wait(500ms)
  expect bird_position(tab).y < -440.0
  tab.pointer_down()
  wait(1200ms)
  expect bird_position(tab).distance_to(at(-60, -370)) < 12.0
}

test "the bird follows a pointer that's dragged" {
  set_time_limit(120s)
  tab = start_day(window: (1000, 800))
  wait(1500ms)
  tab.point_at(css(".scene"), -60.0, -370.0)
  tab.pointer_down()
  tab.point_at(css(".scene"), -190.0, -390.0)
  wait(1200ms)
  expect bird_position(tab).distance_to(at(-190, -390)) < 12.0
}

test "lifting a second finger doesn't stop the one that's steering" {
  set_time_limit(120s)
  tab = start_day()
  wait(1s)
  tab.finger_down(css(".scene"), -100.0, -250.0, finger: 1)
  tab.finger_down(css(".scene"), 100.0, -400.0, finger: 2)
  tab.finger_up(finger: 1)
  wait(1s)
  expect bird_position(tab).x > -40.0
  tab.finger_up(finger: 2)
  wait(100ms)
  expect not is_bird(tab, "scrambling")
}

test "a finger that brushes the picture doesn't stop the one that's held there" {
  set_time_limit(120s)
  tab = start_day()
  wait(1s)
  tab.finger_down(css(".scene"), 200.0, -400.0, finger: 1)
  tab.finger_down(css(".scene"), -100.0, -250.0, finger: 2)
  tab.finger_up(finger: 2)
  wait(1s)
  expect bird_position(tab).x > -40.0
}

// Each of these is an order in which three fingers can be lifted, having gone down as 1, 2 and 3.
const lifting_orders = [[1, 2, 3], [1, 3, 2], [2, 1, 3], [2, 3, 1], [3, 1, 2], [3, 2, 1]]

test "the bird heads for the newest finger that's still down, and stops when there's none" {
  set_time_limit(120s)
  tab = start_day()
  goals = [at(-350, -350), at(150, -350), at(-120, -600)]
  for order in lifting_orders {
    tab.press("p")
    tab.click("Start over")
    hold_key(tab, "down", 1s)
    var down: List<Int> = [1, 2, 3]
    for finger in down {
      tab.finger_down(css(".scene"), goals[finger - 1].x, goals[finger - 1].y, finger: finger)
    }

    for lifted in order {
      tab.finger_up(finger: lifted)
      down.retain(finger => finger != lifted)
      start = bird_on_body(tab)
      wait(200ms)
      way = down.last().map(finger => (goals[finger - 1] - start).limited_to(21.0)) else at(0, 0)
      is_on_course = bird_on_body(tab).distance_to(start + way) < 6.0
      expect (order, lifted, is_on_course) == (order, lifted, true)
    }
  }
}

test "the Hop button hops, and the Grip button grips until the finger is taken away" {
  set_time_limit(120s)
  tab = start_day()
  tab.finger_down("Grip", 30.0, 30.0)
  wait(200ms)
  expect is_bird(tab, "gripping")
  tab.cancel_touch()
  wait(200ms)
  expect not is_bird(tab, "gripping")
  tab.tap("Hop")
  wait(200ms)
  expect is_bird(tab, "fluttering")
}

test "a finger that brushes Grip doesn't loosen the one that's held there" {
  set_time_limit(120s)
  tab = start_day()
  tab.finger_down("Grip", 30.0, 30.0, finger: 1)
  tab.finger_down("Grip", 50.0, 50.0, finger: 2)
  tab.finger_up(finger: 2)
  wait(200ms)
  expect is_bird(tab, "gripping")
}

test "the bird grips for as long as any finger is on Grip, wherever the mouse goes" {
  set_time_limit(120s)
  tab = start_day()
  for order in lifting_orders {
    for finger in 1..=3 {
      tab.finger_down("Grip", F64(finger) * 20.0, 40.0, finger: finger)
    }

    tab.hover("Grip")
    tab.hover("Hop")
    for lifted in order {
      wait(100ms)
      expect (order, lifted, is_bird(tab, "gripping")) == (order, lifted, true)
      tab.finger_up(finger: lifted)
    }

    wait(100ms)
    expect not is_bird(tab, "gripping")
  }
}
