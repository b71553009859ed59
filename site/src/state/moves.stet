// What free play and a day have in common. Each answers the same moves, in its own way.
import ../layout { StripCount }

pub type Move =
  | choose  // The job is chosen from the menu, or is the next to be served.
  | keep_draft
  | take_hint
  | show_sketch(Bool)
  | roll
  | hear_verdict
  | unroll

// The help that the cook has. `hints` is how many strips of the recipe are outlined on the bread.
pub data Aids { hints: StripCount, shows_sketch: Bool }
