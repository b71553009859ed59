// Winds a line of bread into a spiral, one step at a time.
//
// Radii are in hundredths of a step and angles in thousandths of a degree. They're whole numbers so
// that a roll comes out the same in every browser, and so that its rules can be proved.
import ./layout { most_strips }
import ./strip { Filling, bread_length }

pub const degree = 1000
pub const full_turn = 360 * degree
pub const bread_thickness = 550

// The hollow that the first turn curls round.
const core_radius = 250

// One step of bread covers this angle, divided by its radius. It's 100 radians.
const step_sweep = 5_729_578

// The bread is pulled taut, so it can't follow a bump straight down. It feels a bump in the turn
// beneath from this far away.
const bridge_angle = 70 * degree

// The tallest pile is a full chapati of the thickest filling.
pub const thickest = Filling.all.map(filling => filling.thickness).max() else 0
pub type Gap = Int where 0 <= it <= most_strips * thickest

// No step of bread can rise or go round by more than these. The limits that follow from them are
// far beyond any real roll, and are only there to rule out an overflow.
const most_rise = most_strips * thickest + bread_thickness
const most_sweep = step_sweep.ceil_div(core_radius + bread_thickness / 2)
const most_ribs = bread_length + 1
const farthest = core_radius + most_ribs * most_rise

pub type Radius = Int where 0 <= it <= farthest
pub type Angle = Int where 0 <= it <= most_ribs * most_sweep

// The spiral at one step of bread. `angle` counts on past a full turn, `floor` is the outside of
// what was rolled before, and `radius` is the inside of the bread. Fillings lie between the two.
pub data Rib { angle: Angle, floor: Radius, radius: Radius }
  where radius + bread_thickness <= farthest

// The angle that one step of bread covers, which shrinks as the bread is pushed outward.
fn sweep(radius: Radius) -> Int {
  claim result > 0
  claim if radius >= core_radius { result <= most_sweep }
  claim is_one_step_round(result, radius)

  step_sweep.ceil_div(radius + bread_thickness / 2)
}

// Going round by `angle`, along the middle of the bread, covers one step of it, rounded up to a
// whole unit of angle. A step is 100 units of radius, and 710 / 113 stands for 2π.
spec fn is_one_step_round(angle: Int, radius: Int) -> Bool {
  circle = 710 * (radius + bread_thickness / 2)
  (angle - 1) * circle < 113 * 100 * full_turn <= angle * circle
}

// Each step of bread goes one step round, and none sinks more than a fifth of a step into the turn
// beneath. No step is 11 degrees wide, so there's always a rib of that turn within 5.5 degrees.
pub spec fn is_wound(ribs: [Rib]) -> Bool {
  (every i in 1..ribs.size {
    0 < ribs[i].angle - ribs[i - 1].angle < 11 * degree
      and is_one_step_round(ribs[i].angle - ribs[i - 1].angle, ribs[i - 1].radius)
  })
    and every j, later in ribs {
      every i in 0..j {
        if (later.angle - ribs[i].angle - full_turn).abs() <= 11 * degree / 2 {
          later.floor >= ribs[i].radius + bread_thickness - 20
        }
      }
    }
}

// Bread that's further out never gets further round.
pub proof fn sweep_shrinks(inner: Radius, outer: Radius) {
  claim if inner <= outer { sweep(outer) <= sweep(inner) }
}

// How high an earlier rib holds up the bread that arrives at `angle`, about a turn later.
fn support(earlier: Rib, angle: Angle) -> Int {
  claim if angle == earlier.angle + full_turn { result == earlier.radius + bread_thickness }
  claim result <= earlier.radius + bread_thickness
  claim if (angle - earlier.angle - full_turn).abs() <= 11 * degree / 2 {
    result >= earlier.radius + bread_thickness - 20
  }

  tenths_of_degrees = (earlier.angle + full_turn - angle) / 100
  earlier.radius + bread_thickness - tenths_of_degrees * tenths_of_degrees / 150
}

// The height of the roll so far, at the angle where the next step of bread will land.
fn floor_at(ribs: [Rib], angle: Angle) -> Int {
  proved require every j in 0..ribs.size {
    every i in 0..j { ribs[i].angle < ribs[j].angle }
  }

  claim result >= core_radius
  claim result == core_radius or any rib in ribs { result <= rib.radius + bread_thickness }
  claim every rib in ribs {
    if (rib.angle + full_turn - angle).abs() <= bridge_angle { result >= support(rib, angle) }
  }

  first = ribs.partition_point(rib => rib.angle < angle - full_turn - bridge_angle)
  end = ribs.partition_point(rib => rib.angle <= angle - full_turn + bridge_angle)

  // The ribs are in order of angle, so none past `end` is near enough to matter.
  prove every i in end..ribs.size { ribs[i].angle > angle - full_turn + bridge_angle }
  var floor = core_radius
  for i in first..end { floor = max(floor, support(ribs[i], angle)) }

  floor
}

// `gaps` says how much room the fillings need at each step of the bread.
pub fn wind(gaps: [Gap]) -> List<Rib> {
  require gaps.size <= most_ribs
  claim result.size == gaps.size
  claim is_wound(result)

  // The bread only ever goes forward round the roll.
  claim every j in 0..result.size {
    every i in 0..j { result[i].angle < result[j].angle }
  }

  // A filling lifts the bread by its thickness, and lifted bread gets less far round.
  claim every i, rib in result {
    rib.floor >= core_radius and rib.radius == rib.floor + gaps[i]
  }

  claim every i in 1..result.size {
    result[i].angle == result[i - 1].angle + sweep(result[i - 1].radius)
  }

  // The next turn lies outside whatever was lifted, and so is pushed outward too.
  claim every j, later in result {
    every i in 0..j {
      if (result[i].angle + full_turn - later.angle).abs() <= bridge_angle {
        later.floor >= support(result[i], later.angle)
      }
    }
  }

  var ribs = List<Rib>(), angle = 0
  for gap in gaps {
    invariant 0 <= angle <= ribs.size * most_sweep
    invariant every rib in ribs {
      rib.radius + bread_thickness <= core_radius + ribs.size * most_rise
    }

    floor = floor_at(ribs, angle)
    ribs.push(Rib { angle, floor, radius: floor + gap })
    angle += sweep(floor + gap)
  }

  ribs
}
