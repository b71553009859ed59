// How alike two slices look, once one has been turned to suit the other. `picture_of` samples a
// slice, and `compare` judges one picture against another, by README.md's four steps.
import ./layout { most_strips }
import ./likeness/matching { completes, find_matching }
import ./slice { Band, Piece, Slice }
import ./spiral { Radius, degree }
import ./strip { Along, Filling, bread_length }

part likeness/sampling
part likeness/overlap, likeness/pairing, likeness/size, likeness/rotation
part likeness/rules, likeness/nearness

// A slice whose pieces don't pair off with the order's scores no more than this, however well they
// cover the same ground. It's just short of three stars.
const most_unpaired_percent = 91

pub type Percent = Int where 0 <= it <= 100

// Degrees clockwise. The order is turned back by as much as the slice is turned forward.
pub type Turn = Int where -360 < it < 360

// `turn` is how many degrees clockwise the slice was turned to get this score. `misfit` is the
// piece to mend, if size alone kept the slice from three stars.
pub data Likeness { percent: Percent, turn: Turn, misfit: Misfit? = none }

// Steps 2 and 3: every piece has a partner of its own, and is about its size.
fn pairs_off(made: Picture, wanted: Picture, turn: Turn) -> Bool {
  claim if result { is_one_for_one(made, wanted, turn) }
  claim if made == wanted and turn == 0 { result }

  partners = partners_by_place(made, wanted, turn) else return false
  first_misfit(made, wanted, partners) is none
}

// What the slice scores at one turn. `compare` is proved to find the best of these.
fn percent_at(made: Picture, wanted: Picture, turn: Turn) -> Percent {
  overlap = overlap_at(made, wanted, turn)
  if pairs_off(made, wanted, turn) { overlap } else { min(overlap, most_unpaired_percent) }
}
