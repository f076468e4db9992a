// Which piece of the world the window shows.
import ./vector { Vector, at, mix }

// The buffalo, with room for its tail, its horns and a launched bird.
const scene_left = -640.0
const scene_width = 1520.0
const scene_height = 960.0
const ground_depth = 130.0

// A window that's too narrow for the whole buffalo at this scale follows the bird instead.
const smallest_scale = 0.52

// `distance` is 0 for play, and 1 to stand back and leave room for the title.
pub data Camera { focus: Vector, distance: F64 }

pub data Frame { corner: Vector, size: Vector }

pub type Side = left | right

pub fn Camera.toward(self, goal: Camera, seconds: F64) -> Camera {
  share = min(5.0 * seconds, 1.0)
  Camera { focus: @focus.toward(goal.focus, share), distance: mix(@distance, goal.distance, share) }
}

// The frame has the window's shape, so the picture fills that exactly.
pub fn Camera.frame(self, window: Vector) -> Frame {
  fitting = window.x / scene_width
  height = scene_height * mix(1.0, 1.45, @distance)
  scale = min(window.y / height, mix(max(fitting, smallest_scale), fitting * 1.15, @distance))
  size = window / scale

  slack = max(scene_width - size.x, 0.0) / 2.0
  middle = scene_left + scene_width / 2.0
  x = mix(@focus.x.clamp(middle - slack, middle + slack), middle, @distance) - size.x / 2.0
  bottom = ground_depth + (size.y - scene_height) * mix(0.45, 0.62, @distance)
  Frame { corner: at(x, min(bottom - size.y, @focus.y - 150.0)), size }
}

// The point in the world that's under a pixel of the window.
pub fn Frame.point_under(self, pixel: Vector, window: Vector) -> Vector {
  @corner + pixel * (@size.x / window.x)
}

// The side that a point is beyond, if any.
pub fn Frame.side_hiding(self, point: Vector) -> Side? {
  if point.x < @corner.x { :left } else if point.x > @corner.x + @size.x { :right } else { none }
}

test "the bird is in the frame, in a window of any shape" {
  for window in [at(1280, 720), at(390, 800), at(800, 360), at(3440, 1440), at(320, 1200)] {
    for focus in [at(-620, -10), at(860, -1000), at(0, -400)] {
      frame = Camera { focus, distance: 0.0 }.frame(window)
      far_corner = frame.point_under(window, window)
      expect far_corner.distance_to(frame.corner + frame.size) < 1e-6
      expect frame.corner.x < focus.x < far_corner.x and frame.corner.y < focus.y < far_corner.y
    }
  }
}
