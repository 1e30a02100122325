// The festival's grounds: the fields, the spots in them, and the line of the road.
import shading { Vec2, direction, vec2 }
import ./path { Bounds, Path }

pub const car_count = 50_000

// The window shows at least this much of the country, and lanes can be drawn anywhere in it.
pub const bounds = Bounds { low: vec2(-70, 25), high: vec2(1740, 975) }

pub const festival = vec2(1590, 150)

// Cars park side by side in rows, and the rows are in pairs, nose to nose, with aisles between.
pub const spot_width: F32 = 2.9
pub const spot_length: F32 = 5.6
const aisle_width: F32 = 3.4

const road_clearance: F32 = 16

// A field is all the land that's nearer to its center than to any other's, or to a meadow's. Its
// rows run at `angle`.
pub data Field { center: Vec2, angle: F32 }

pub const fields: [Field; _] = [
  Field { center: vec2(150, 300), angle: -0.38 },
  Field { center: vec2(450, 200), angle: 1.42 },
  Field { center: vec2(760, 240), angle: 0.22 },
  Field { center: vec2(1040, 230), angle: 1.7 },
  Field { center: vec2(1310, 220), angle: -0.2 },
  Field { center: vec2(220, 700), angle: 1.15 },
  Field { center: vec2(490, 630), angle: -0.1 },
  Field { center: vec2(770, 690), angle: 1.8 },
  Field { center: vec2(1050, 700), angle: 0.08 },
  Field { center: vec2(1320, 660), angle: 1.3 },
  Field { center: vec2(1580, 560), angle: 0.3 },
]

const meadows: [Vec2; _] = [
  festival,
  vec2(90, -120), vec2(430, -140), vec2(780, -170), vec2(1030, -160), vec2(1350, -140),
  vec2(170, 1060), vec2(520, 1110), vec2(750, 1090), vec2(1080, 1070), vec2(1340, 1080),
  vec2(1650, 1060), vec2(1840, 520), vec2(-140, 270), vec2(-150, 740),
]

// `facing` is the way that the car's nose points.
pub data Spot { at: Vec2, facing: Vec2, field: i32 }

pub type Grounds { pub readonly road: Path, pub readonly spots: List<Spot> }

// Keeping the spots that are deepest in their fields leaves an even verge around each.
pub fn Grounds.new() -> Grounds {
  road = lay_road()
  var ranked = List<(F32, Spot)>()
  for field in 0..fields.size { add_spots(edit ranked, field, road) }
  ranked.sort_by(((depth, _)) => -depth)
  Grounds { road, spots: ranked[..car_count].map(((_, spot)) => spot) }
}

// The road begins at the gate, which is out of sight. It runs round the near side of the grounds,
// and then up between the fields to the farthest one.
fn lay_road() -> Path {
  corners = [
    vec2(2020, 900), vec2(1700, 880), vec2(1400, 935), vec2(1050, 930), vec2(650, 945),
    vec2(250, 945), vec2(0, 880), vec2(-50, 660), vec2(60, 550), vec2(300, 440), vec2(560, 390),
    vec2(820, 470), vec2(1080, 490), vec2(1300, 420), vec2(1480, 430), vec2(1580, 570),
  ]
  Path.through(corners, 120)
}

fn add_spots(edit ranked: List<(F32, Spot)>, field: Int, road: Path) {
  hedges = hedges_of(field)
  roadside = road.points.filter(point => depth_in(hedges, point) > -road_clearance)
  along = direction(fields[field].angle)
  across = along.perpendicular()
  for row in -46..46 {
    side: F32 = if row.floor_mod(2) == 0 { -1 } else { 1 }
    offset = F32(row.floor_div(2)) * (2 * spot_length + aisle_width) + side * spot_length / 2
    for place in -110..110 {
      at = fields[field].center + across * offset + along * (F32(place) * spot_width)
      var depth = depth_in(hedges, at)
      if depth <= 0 { continue }
      for point in roadside { depth = min(depth, (point - at).length() - road_clearance) }
      if depth > 0 {
        ranked.push((depth, Spot { at, facing: across * -side, field: i32(field) }))
      }
    }
  }
}

// A straight line, `distance` meters from (0, 0) in the direction `outward`.
pub data Hedge { outward: Vec2, distance: F32 }

// A hedge runs midway between a field's center and each other one that's near enough to matter.
pub fn hedges_of(field: Int) -> List<Hedge> {
  center = fields[field].center
  others = fields.map(other => other.center) + meadows
  others.filter(other => 0 < (other - center).length() < 650).map(other => {
    outward = (other - center).normalize_or_zero()
    Hedge { outward, distance: outward.dot((center + other) / 2) }
  })
}

// How far a place is inside a field's hedges. It's negative outside them.
pub fn depth_in(hedges: [Hedge], at: Vec2) -> F32 {
  var depth: F32 = 1000
  for hedge in hedges { depth = min(depth, hedge.distance - hedge.outward.dot(at)) }
  depth
}

pub fn nearest_field(at: Vec2) -> Int {
  var nearest = 0
  for k, field in fields {
    if (field.center - at).length() < (fields[nearest].center - at).length() { nearest = k }
  }

  nearest
}
