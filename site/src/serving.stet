// The timing of the show that follows "Roll it": rolling, cutting, plating and turning the slices.
import ./layout { Knife }

pub const total_seconds = 5.0

const rolling_seconds = 2.0
const seconds_per_cut = 0.36

// How far each part of the show has got, from 0 to 1.
pub data Stage { rolled: F64, cuts: List<F64>, plated: F64, turned: F64 }
  where cuts.size == Knife.all.size

fn progress(seconds: F64, start: F64, length: F64) -> F64 {
  share = ((seconds - start) / length).clamp(0.0, 1.0)
  share * share * (3.0 - 2.0 * share)
}

pub fn stage_at(seconds: F64) -> Stage {
  Stage {
    rolled: progress(seconds, 0.0, rolling_seconds),
    cuts: Knife.all.map(knife => {
      progress(seconds, rolling_seconds + F64(Int(knife)) * seconds_per_cut, seconds_per_cut)
    }),
    plated: progress(seconds, 3.2, 0.6),
    turned: progress(seconds, 4.0, 1.0),
  }
}

expect stage_at(0.0) == Stage { rolled: 0.0, cuts: [0.0, 0.0, 0.0], plated: 0.0, turned: 0.0 }

expect stage_at(total_seconds)
  == Stage { rolled: 1.0, cuts: [1.0, 1.0, 1.0], plated: 1.0, turned: 1.0 }
