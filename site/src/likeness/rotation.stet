// Step 4 of judging: the turn at which a slice scores most.
part of likeness

// `closest` is the turn at which two pictures overlap most, with that overlap. `promising` has
// every turn at which they overlap enough for three stars, in order, and perhaps some at which they
// don't.
data Survey { closest: Likeness, promising: List<Turn> }

// Walks once round the slice, a degree at a time.
fn survey(made: Picture, wanted: Picture) -> Survey {
  spec closest = result.closest
  claim 0 <= closest.turn < 360 and closest.misfit is none
  claim closest.percent == overlap_at(made, wanted, closest.turn)
  claim every turn in 0..360 { closest.percent >= overlap_at(made, wanted, turn) }
  claim if made == wanted { closest.percent == 100 and closest.turn == 0 }
  claim result.promising.all(turn => turn >= 0)
  claim every turn in 0..360 {
    if overlap_at(made, wanted, turn) > 91 { result.promising.has(turn) }
  }

  var best_turn = 0, least = fault_at(made, wanted, 0), promising: List<Turn> = [0]
  for turn in 1..360 {
    invariant if made == wanted { least == 0 and best_turn == 0 }

    // The fault is the worse of two ways of measuring, so one of them rules most turns out.
    one_way = fault_of(made, wanted, turn)
    if percent_of(one_way) > most_unpaired_percent { promising.push(turn) }
    if one_way >= least { continue }
    fault = fault_at(made, wanted, turn)
    if fault < least { (best_turn, least) = (turn, fault) }
  }

  Survey { closest: Likeness { percent: percent_of(least), turn: best_turn }, promising }
}

// A turn at which every piece has a partner in its place, and the first whose size doesn't suit.
data Placing { turn: Turn, misfit: Misfit? }

// The placings at these turns, in their order.
fn placings_at(turns: [Turn], made: Picture, wanted: Picture) -> List<Placing> {
  claim every placing in result {
    turns.has(placing.turn)
      and partners_by_place(made, wanted, placing.turn) is some(partners)
      and placing.misfit == first_misfit(made, wanted, partners)
  }

  claim every turn in turns {
    partners_by_place(made, wanted, turn) is none or result.any(placing => placing.turn == turn)
  }

  turns.filter_map(turn => {
    partners = try partners_by_place(made, wanted, turn)
    Placing { turn, misfit: first_misfit(made, wanted, partners) }
  })
}

// The first of the placings that overlap most, unless that's too little for three stars.
fn best_of(placings: [Placing], made: Picture, wanted: Picture) -> Likeness? {
  claim every placing in placings {
    overlap_at(made, wanted, placing.turn) <= (result?.percent else 91)
  }

  claim if result is some(best) {
    best.percent > 91
      and best.percent == overlap_at(made, wanted, best.turn)
      and placings.any(placing => placing.turn == best.turn and placing.misfit == best.misfit)
  }

  var best: Likeness? = none
  for placing in placings {
    percent = overlap_at(made, wanted, placing.turn)
    if percent > (best?.percent else most_unpaired_percent) {
      best = Likeness { percent, turn: placing.turn, misfit: placing.misfit }
    }
  }

  best
}

// Gives the best score of any whole degree.
pub fn compare(made: Picture, wanted: Picture) -> Likeness {
  claim 0 <= result.turn < 360 and result.percent == percent_at(made, wanted, result.turn)
  claim every turn in 0..360 { result.percent >= percent_at(made, wanted, turn) }
  claim if result.percent > most_unpaired_percent { is_one_for_one(made, wanted, result.turn) }

  // Size never adds to a score, and takes nothing from the first 91%.
  claim result.percent <= percent_by_place(made, wanted, result.turn)
  claim every turn in 0..360 {
    result.percent >= min(percent_by_place(made, wanted, turn), 91)
  }

  // A misfit is named just when size alone cost the third star, and it's the first along the bread.
  claim (result.misfit is not none)
    == (result.percent <= 91 and any turn in 0..360 { percent_by_place(made, wanted, turn) >= 92 })

  claim if result.misfit is some(misfit) {
    any turn in 0..360 {
      would_win_at(made, wanted, turn)
        and partners_by_place(made, wanted, turn) is some(partners)
        and is_first_misfit(misfit, made, wanted, partners)
    }
  }

  // The very picture that was ordered is never marked down, and bare bread never passes for one.
  claim if made == wanted { result.percent == 100 }
  claim if made.marks.is_empty() and not wanted.marks.is_empty() { result.percent == 0 }

  // No turn can beat the closest, unless that one is held to 91%.
  Survey { closest, promising } = survey(made, wanted)
  if closest.percent <= most_unpaired_percent or pairs_off(made, wanted, closest.turn) {
    return closest
  }

  // The pieces may yet pair off at another turn, and every turn that could win has a placing.
  placings = placings_at(promising, made, wanted)
  prove every turn in 0..360 {
    if percent_by_place(made, wanted, turn) > 91 { placings.any(it => it.turn == turn) }
  }

  paired = placings.filter(it => it.misfit is none)
  if best_of(paired, made, wanted) is some(best) { return best }

  // They don't, so the closest is shown. Size is to blame if the slice would have won without it.
  prove if best_of(placings, made, wanted) is some(best) { would_win_at(made, wanted, best.turn) }
  misfit = match placings.first_where(it => it.turn == closest.turn) {
    some(placing) => placing.misfit
    none => best_of(placings, made, wanted)?.misfit
  }

  Likeness { percent: most_unpaired_percent, turn: closest.turn, misfit }
}
