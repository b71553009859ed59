// What a customer says about a roll, which is also advice on how to mend it.
import ./likeness { Misfit }
import ./order { Stars }
import ./slice { Slice }
import ./strip { Filling }

pub table exclamation(stars: Stars) -> Str {
  0 => "Eh! That's somebody else's."
  1 => "I can see it, if I squint."
  2 => "So close, nearly there!"
  3 => "Webale nnyo! That's the one."
}

fn count(slice: Slice, filling: Filling) -> Int {
  slice.pieces.count(piece => piece.filling == filling)
}

// What's most plainly wrong with a slice that fell short.
pub fn advice(label: Str, made: Slice, wanted: Slice, misfit: Misfit?) -> Text {
  for filling in Filling.all {
    (has, needs) = (count(made, filling), count(wanted, filling))
    if has == needs { continue }
    if needs == 0 { return "Slice {label} shouldn't have any {filling.name}." }
    return "Slice {label} should have {needs.with_noun("piece")} of {filling.name}, and has {has}."
  }

  if misfit is some(piece) {
    size = if piece.is_too_big { "big" } else { "small" }
    return "A piece of {piece.filling.name} in slice {label} is too {size}."
  }

  "Compare slice {label} with the dotted lines."
}
