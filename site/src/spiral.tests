import math { pi, tau }

// Bare bread, with a bump of this height from step 100 to step 130.
fn with_bump(height: Int) -> List<Rib> {
  wind(List.filled_by(640, x => if 100 <= x < 130 { height } else { 0 }))
}

test "bare bread rolls into a disc that has the bread's own area" {
  last_turn = with_bump(0).last_items(200).list()
  radius = F64(last_turn.sum(rib => rib.radius + bread_thickness)) / 200.0 / 100.0

  // The hollow at the core and the air under the first turn add a little.
  expect 1.0 < pi * radius * radius / (640.0 * 5.5) < 1.15
}

test "no bread is gained or lost on the way round" {
  ribs = with_bump(each(0, 900, 1900))
  var length = 0.0
  for i in 1..ribs.size {
    turns = F64(ribs[i].angle - ribs[i - 1].angle) / F64(full_turn)
    length += turns * tau * (F64(ribs[i - 1].radius) / 100.0 + 2.75)
  }

  expect length.is_near(639.0, 0.5)
}

test "a bump changes nothing before it, and everything after it lands at a new angle" {
  (bare, thin, thick) = (with_bump(0), with_bump(900), with_bump(1900))
  expect bare[..100] == thick[..100]
  for x in 101..640 { expect thick[x].angle < thin[x].angle < bare[x].angle }
}

test "every later turn is pushed outward over a bump" {
  (bare, thick) = (with_bump(0), with_bump(1900))
  angle = thick[115].angle + each(1, 2) * full_turn
  before = bare.first_where(rib => rib.angle >= angle) else panic("the roll is too short")
  after = thick.first_where(rib => rib.angle >= angle) else panic("the roll is too short")
  expect 1850 <= after.radius - before.radius <= 2000
}
