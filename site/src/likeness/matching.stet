// The search that pairing ends with, which gives each piece a partner of its own. It knows nothing
// of pictures: `choices` lists the partners that would suit each piece.
import ../layout { most_strips }

// The first few pieces have one of their choices each, and no two have the same.
pub spec fn is_matching(partners: [Int], choices: [List<Int>]) -> Bool {
  partners.size <= choices.size and every piece, partner in partners {
    choices[piece].has(partner) and every earlier in 0..piece { partners[earlier] != partner }
  }
}

// Every piece has a partner, and the first few have the ones in `begun`.
pub spec fn completes(way: [Int], begun: [Int], choices: [List<Int>]) -> Bool {
  begun.size <= way.size
    and way.size == choices.size
    and is_matching(way, choices)
    and every piece, partner in begun { way[piece] == partner }
}

// Where it can, an earlier piece gets an earlier choice. It only gives up if there's no way.
pub fn find_matching(choices: [List<Int>]) -> List<Int>? {
  require choices.size <= most_strips
  claim match result {
    some(partners) => completes(partners, [], choices)
    none => every way: List<Int> { not completes(way, [], choices) }
  }

  if choices.any(suited => suited.is_empty()) { none } else { completed([], choices) }
}

fn completed(begun: [Int], choices: [List<Int>]) -> List<Int>? {
  require begun.size <= choices.size <= most_strips
  proved require is_matching(begun, choices)
  decreases most_strips - begun.size
  claim match result {
    some(partners) => completes(partners, begun, choices)
    none => every way: List<Int> { not completes(way, begun, choices) }
  }

  if begun.size == choices.size { return begun.list() }
  suited = choices[begun.size]
  for tried, partner in suited {
    invariant every way: List<Int> {
      if completes(way, begun, choices) { not suited[..tried].has(way[begun.size]) }
    }

    if begun.has(partner) { continue }
    if completed(begun + [partner], choices) is some(partners) { return partners }
  }

  none
}
