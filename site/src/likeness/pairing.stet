// Step 2 of judging: which ordered piece each piece of the slice stands in for, at one turn.
part of likeness

// The fault of a dot that's six steps away, which is as far as a piece's partner may be.
const near_enough = 60 * 60 * worst_fault / (too_far * too_far)

fn dot_lies_on(dot: Dot, partner: Mark, other: Picture, turn: Turn) -> Bool {
  claim if result { is_on(dot, partner, other, turn, rounding) }
  claim if is_on(dot, partner, other, turn, 0) { result }
  claim if partner.pairing_dots.any(point => point.dot == dot) and turn == 0 { result }

  turned = dot.turned(turn)
  var fault = worst_fault
  for i, near in partner.pairing_dots {
    invariant every point in partner.pairing_dots[..i] { fault <= fault_between(turned, point.dot) }
    invariant fault == worst_fault
      or any point in partner.pairing_dots { fault == fault_between(turned, point.dot) }

    fault = min(fault, fault_between(turned, near.dot))
  }

  fault <= near_enough and other.marks.all(rival => {
    rival.filling != partner.filling or rival.pairing_dots.all(far => {
      partner.from <= far.step <= partner.from + partner.length
        or fault <= fault_between(turned, far.dot)
    })
  })
}

// Whether most of the mark, once turned, is near `partner` and no nearer to another of `other`'s
// marks. Being near isn't enough, since half of a split toe is near the next toe as well.
fn lies_on(mark: Mark, partner: Mark, other: Picture, turn: Turn) -> Bool {
  claim if result { is_mostly_on(mark, partner, other, turn, rounding) }
  claim if is_mostly_on(mark, partner, other, turn, 0) { result }
  claim if mark == partner and turn == 0 { result }

  if mark.filling != partner.filling { return false }
  probes = probes_of(mark.pairing_dots)
  var on_partner = 0
  for i, point in probes {
    invariant on_partner <= probes[..i].count(it => is_on(it.dot, partner, other, turn, rounding))
    invariant on_partner >= probes[..i].count(it => is_on(it.dot, partner, other, turn, 0))
    invariant if mark == partner and turn == 0 { on_partner == i }

    if dot_lies_on(point.dot, partner, other, turn) { on_partner += 1 }
  }

  2 * on_partner > probes.size
}

// Whether a made piece and an ordered one are of the same filling, and in about the same place.
fn shares_place(mark: Mark, partner: Mark, made: Picture, wanted: Picture, turn: Turn) -> Bool {
  claim if result { are_near_enough(mark, partner, made, wanted, turn, rounding) }
  claim if are_near_enough(mark, partner, made, wanted, turn, 0) { result }
  claim if mark == partner and turn == 0 { result }

  lies_on(mark, partner, wanted, turn) and lies_on(partner, mark, made, -turn)
}

// The ordered pieces that are in the mark's place. The nearest in size comes first, so that a piece
// in a pile isn't taken for a misfit when another is to blame.
fn choices_for(mark: Mark, made: Picture, wanted: Picture, turn: Turn) -> List<Int> {
  claim every partner: Int {
    result.has(partner)
      == (0 <= partner < wanted.marks.size
        and shares_place(mark, wanted.marks[partner], made, wanted, turn))
  }

  List
    .filled_by(wanted.marks.size, partner => partner)
    .filter(partner => shares_place(mark, wanted.marks[partner], made, wanted, turn))
    .sorted_by(partner => (wanted.marks[partner].length - mark.length).abs())
}

// Which ordered piece each piece lies on, unless any is left over. Pieces in a pile may lie on more
// than one, and size only chooses among those, so it can only ever cost a slice marks.
fn partners_by_place(made: Picture, wanted: Picture, turn: Turn) -> List<Int>? {
  claim if result is some(partners) {
    partners.size == made.marks.size
      and partners.size == wanted.marks.size
      and are_partners(partners, made, wanted, turn)
  }

  claim if made == wanted and turn == 0 {
    result is some(partners)
      and every i, mark in made.marks { are_alike_in_size(mark, wanted.marks[partners[i]]) }
  }

  if made.marks.size != wanted.marks.size { return none }
  var in_place = List<List<Int>>(), alike = List<List<Int>>()
  for piece, mark in made.marks {
    invariant in_place.size == piece and alike.size == piece

    // Every choice is near enough, so any way of sharing them out will do.
    invariant every i, choices in in_place {
      every partner in choices {
        0 <= partner < wanted.marks.size
          and are_near_enough(made.marks[i], wanted.marks[partner], made, wanted, turn, rounding)
      }
    }

    invariant every i, choices in alike {
      every partner in choices {
        in_place[i].has(partner) and are_alike_in_size(made.marks[i], wanted.marks[partner])
      }
    }

    // In the very picture that was ordered, each piece can be its own partner.
    invariant if made == wanted and turn == 0 {
      every i, choices in alike { choices.has(i) }
    }

    suited = choices_for(mark, made, wanted, turn)
    if suited.is_empty() { return none }
    alike.push(suited.filter(partner => are_alike_in_size(mark, wanted.marks[partner])))
    in_place.push(suited)
  }

  prove if made == wanted and turn == 0 { completes(range_list(0, alike.size), [], alike) }
  if find_matching(alike) is some(partners) { partners } else { find_matching(in_place) }
}
