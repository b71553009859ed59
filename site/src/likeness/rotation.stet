// Step 4 of judging: the turn at which a slice scores most.
part of likeness

// The turn at which they overlap most, and that overlap.
fn best_overlap(made: Picture, wanted: Picture) -> Likeness {
  claim 0 <= result.turn < 360 and result.percent == overlap_at(made, wanted, result.turn)
  claim every turn in 0..360 { result.percent >= overlap_at(made, wanted, turn) }
  claim if made == wanted { result.percent == 100 and result.turn == 0 }

  var best_turn = 0, least = fault_at(made, wanted, 0)
  for turn in 1..360 {
    invariant if made == wanted { least == 0 and best_turn == 0 }

    // Most turns are ruled out by half of the work.
    if fault_of(made, wanted, turn) >= least { continue }
    fault = fault_at(made, wanted, turn)
    if fault < least { (best_turn, least) = (turn, fault) }
  }

  Likeness { percent: percent_of(least), turn: best_turn }
}

// The turn at which the slice would score most if size didn't count, unless that's short of three
// stars too. It needn't be `closest`, where they overlap most.
fn best_turn_by_place(made: Picture, wanted: Picture, closest: Turn) -> Turn? {
  proved require 0 <= closest < 360 and overlap_at(made, wanted, closest) > 91
  proved require every turn in 0..360 {
    overlap_at(made, wanted, closest) >= overlap_at(made, wanted, turn)
  }

  claim match result {
    some(turn) => would_win_at(made, wanted, turn)
    none => every turn in 0..360 { percent_by_place(made, wanted, turn) <= 91 }
  }

  if partners_by_place(made, wanted, closest) is not none { return closest }
  var best_turn: Turn? = none, most = most_unpaired_percent
  for turn in 0..360 {
    invariant every earlier in 0..turn { percent_by_place(made, wanted, earlier) <= most }
    invariant match best_turn {
      some(best) => best >= 0 and most >= 92 and most == percent_by_place(made, wanted, best)
      none => most == 91
    }

    if partners_by_place(made, wanted, turn) is none { continue }
    overlap = overlap_at(made, wanted, turn)
    if overlap > most { (best_turn, most) = (turn, overlap) }
  }

  best_turn
}

// Tries every whole degree, and gives the best.
pub fn compare(made: Picture, wanted: Picture) -> Likeness {
  claim 0 <= result.turn < 360 and result.percent == percent_at(made, wanted, result.turn)
  claim every turn in 0..360 { result.percent >= percent_at(made, wanted, turn) }
  claim if result.percent > most_unpaired_percent { is_one_for_one(made, wanted, result.turn) }

  // Size never adds to a score, and takes nothing from the first 91%.
  claim result.percent <= percent_by_place(made, wanted, result.turn)
  claim every turn in 0..360 {
    result.percent >= min(percent_by_place(made, wanted, turn), 91)
  }

  // A misfit is named just when size alone cost the third star, and it's the first along the bread.
  claim (result.misfit is not none)
    == (result.percent <= 91 and any turn in 0..360 { percent_by_place(made, wanted, turn) >= 92 })

  claim if result.misfit is some(misfit) {
    any turn in 0..360 {
      would_win_at(made, wanted, turn)
        and partners_by_place(made, wanted, turn) is some(partners)
        and is_first_misfit(misfit, made, wanted, partners)
    }
  }

  // The very picture that was ordered is never marked down, and bare bread never passes for one.
  claim if made == wanted { result.percent == 100 }
  claim if made.marks.is_empty() and not wanted.marks.is_empty() { result.percent == 0 }

  closest = best_overlap(made, wanted)
  var best = Likeness { ..closest, percent: percent_at(made, wanted, closest.turn) }
  if best.percent == closest.percent { return best }

  // The pieces may yet pair off at another turn. If they don't, the closest is the one to show.
  for turn in 0..360 {
    invariant best.percent >= most_unpaired_percent

    if not pairs_off(made, wanted, turn) { continue }
    percent = percent_at(made, wanted, turn)
    if percent > best.percent { best = Likeness { percent, turn } }
  }

  if best.percent == most_unpaired_percent
      and best_turn_by_place(made, wanted, closest.turn) is some(turn)
      and partners_by_place(made, wanted, turn) is some(partners) {
    best.misfit = first_misfit(made, wanted, partners)
  }

  best
}
