// Step 3 of judging: whether each piece is about as long as its partner.
part of likeness

// A piece that's in its place, but is too big or too small.
pub data Misfit { filling: Filling, is_too_big: Bool }

// Neither is more than one and a half times as long as the other.
fn are_alike_in_size(mark: Mark, partner: Mark) -> Bool {
  claim result
    == (mark.length - partner.length <= partner.length / 2
      and partner.length - mark.length <= mark.length / 2)

  2 * max(mark.length, partner.length) <= 3 * min(mark.length, partner.length)
}

fn first_misfit(made: Picture, wanted: Picture, partners: [Int]) -> Misfit? {
  proved require partners.size == made.marks.size
    and partners.all(it => 0 <= it < wanted.marks.size)
  claim match result {
    some(misfit) => is_first_misfit(misfit, made, wanted, partners)
    none => every i, mark in made.marks { are_alike_in_size(mark, wanted.marks[partners[i]]) }
  }

  misfits = List.filled_by(partners.size, piece => piece).filter(piece => {
    not are_alike_in_size(made.marks[piece], wanted.marks[partners[piece]])
  })

  first = try misfits.min_by(piece => made.marks[piece].from)
  (mark, partner) = (made.marks[first], wanted.marks[partners[first]])
  Misfit { filling: mark.filling, is_too_big: mark.length > partner.length }
}
