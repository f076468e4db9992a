// The buffalo as a jointed cut-out: its parts, their outlines, and the spots that they belong to.
//
// The body is drawn where it stands, facing right. Every other part is drawn around its own joint,
// with its bone along the x axis, and a Pose puts it in place.
import ./moves { Spot }
import ./outline { Outline, rounded }
import ./vector { Vector, at }

// The parts that have hide on them, from the back of the picture to the front. Horns have none.
pub type Part =
  | far_hind_shin
  | far_thigh
  | far_fore_shin
  | far_forearm
  | hind_shin
  | thigh
  | fore_shin
  | forearm
  | body
  | tail_root
  | tail_middle
  | tail_tuft
  | near_ear
  | far_ear
  | head

// How the parts join: each hangs by its joint from this one, which is one nearer to the body.
pub table parent_of(part: Part) -> Part? {
  :body                 => none
  :tail_tuft            => :tail_middle
  :tail_middle          => :tail_root
  :near_ear or :far_ear => :head
  :hind_shin            => :thigh
  :fore_shin            => :forearm
  :far_hind_shin        => :far_thigh
  :far_fore_shin        => :far_forearm
  else                  => :body
}

// A patch of skin, named in a way that doesn't depend on how the buffalo is standing.
pub data Patch { part: Part, point: Vector }

pub const tail_bone = 92.0
pub const upper_leg_bone = 150.0
pub const lower_leg_bone = 125.0

const body = rounded([
  (-398, -385), (-362, -468), (-255, -486), (-140, -456), (-30, -458), (70, -512), (175, -532),
  (265, -490), (370, -462), (480, -450), (500, -330), (420, -262), (330, -222), (262, -160),
  (130, -166), (10, -132), (-125, -140), (-215, -182), (-320, -186), (-396, -265),
])

const head = rounded([
  (-46, -122), (46, -122), (94, -78), (92, 0), (64, 62), (72, 122), (38, 158), (-38, 158),
  (-72, 122), (-64, 62), (-92, 0), (-94, -78),
])

// The far horn, on the head. The near one is its mirror image.
pub const horn = rounded([
  (2, -60), (2, -128), (44, -142), (100, -122), (150, -88), (192, -92), (212, -135), (186, -205),
  (180, -218), (196, -210), (250, -145), (240, -72), (178, -36), (118, -50), (64, -58), (30, -46),
])

const ear =
  rounded([(-22, -16), (40, -24), (100, -44), (186, 0), (182, 12), (105, 48), (40, 26), (-22, 18)])

const thigh = rounded([
  (-40, -85), (50, -88), (125, -34), (180, -28), (180, 30), (120, 40), (40, 84), (-40, 80),
])

const forearm = rounded([
  (-30, -62), (55, -62), (120, -32), (178, -30), (178, 30), (120, 34), (55, 60), (-30, 60),
])

const shin = rounded([
  (-28, -28), (14, -32), (55, -19), (92, -26), (112, -26), (112, 26), (92, 26), (55, 19), (14, 32),
  (-28, 28),
])

const tail_length =
  rounded([(-16, -13), (4, -13), (88, -11), (106, -11), (106, 11), (88, 11), (4, 13), (-16, 13)])

const tuft =
  rounded([(-14, -11), (20, -11), (62, -32), (122, -4), (122, 4), (62, 32), (20, 11), (-14, 11)])

const outlines: List<Outline> = Part.all.map(part => match part {
  :body => body
  :head => head
  :near_ear | :far_ear => ear
  :thigh | :far_thigh => thigh
  :forearm | :far_forearm => forearm
  :hind_shin | :far_hind_shin | :fore_shin | :far_fore_shin => shin
  :tail_root | :tail_middle => tail_length
  :tail_tuft => tuft
})

pub fn Part.outline(self) -> read Outline { outlines[Int(self)] }

// The middle of each spot.
pub table center_of(spot: Spot) -> Patch {
  :tail      => Patch { part: :tail_middle, point: at(46, 0) }
  :rump      => Patch { part: :body, point: at(-270, -412) }
  :haunch    => Patch { part: :body, point: at(-295, -275) }
  :flank     => Patch { part: :body, point: at(-135, -305) }
  :back      => Patch { part: :body, point: at(-60, -415) }
  :ribs      => Patch { part: :body, point: at(35, -305) }
  :withers   => Patch { part: :body, point: at(135, -440) }
  :shoulder  => Patch { part: :body, point: at(195, -290) }
  :neck      => Patch { part: :body, point: at(340, -272) }
  :face      => Patch { part: :head, point: at(0, 25) }
  :near_ear  => Patch { part: :near_ear, point: at(100, 0) }
  :far_ear   => Patch { part: :far_ear, point: at(100, 0) }
  :belly     => Patch { part: :body, point: at(-40, -185) }
  :hind_legs => Patch { part: :hind_shin, point: at(10, 0) }
  :forelegs  => Patch { part: :fore_shin, point: at(10, 0) }
}

const body_spots: List<Spot> = Spot.all.filter(spot => center_of(spot).part == :body)

// The body is shared out among its spots, with each patch going to the one whose center is nearest.
pub fn Patch.spot(self) -> Spot {
  match @part {
    :body => body_spots.min_by(spot => center_of(spot).point.distance_to(@point))
      else panic("the body has no spots")
    :head => :face
    :near_ear => :near_ear
    :far_ear => :far_ear
    :tail_root | :tail_middle | :tail_tuft => :tail
    :thigh | :far_thigh | :hind_shin | :far_hind_shin => :hind_legs
    :forearm | :far_forearm | :fore_shin | :far_fore_shin => :forelegs
  }
}

// The piece of one part that belongs to one spot.
pub data Region { key spot: Spot, outline: Outline }

pub fn Part.regions(self) -> List<Region> {
  if self == :body { return body_spots.map(body_region) }
  [Region { spot: Patch { part: self, point: Vector {} }.spot(), outline: @outline() }]
}

fn body_region(spot: Spot) -> Region {
  var outline = copy body
  for rival in body_spots {
    if rival != spot {
      outline = outline.nearer_to(center_of(spot).point, center_of(rival).point)
    }
  }

  Region { spot, outline }
}
