// Why following the mouth from gap to gap finds just the dips that a reading leaves whole.
part of dips

// The mouth closed across the gap `fall`, and since then it's been level and all has been joined.
spec fn is_closed_since(fall: Int, choices: [Choice], open: OpenLine) -> Bool {
  0 <= fall < choices.size <= open.gaps.size
    and open.openness[fall] > open.openness[fall + 1]
    and (every at in fall + 1..choices.size { open.openness[at] == open.openness[at + 1] })
    and every at in fall..choices.size { choices[at].is_joined }
}

spec fn can_part_since(fall: Int, end: Int, gaps: [Gap]) -> Bool {
  any at in fall..end {
    gaps.get(at) is some(:free(license)) and not license.is_diaeresis()
  }
}

// `choices` are a reading's first ones.
pub spec fn is_mouth_after(mouth: Mouth, choices: [Choice], open: OpenLine) -> Bool {
  if mouth is :open {
    every fall in 0..choices.size { not is_closed_since(fall, choices, open) }
  } else {
    any fall in 0..choices.size {
      is_closed_since(fall, choices, open)
        and (mouth is :must_part) == can_part_since(fall, choices.size, open.gaps)
    }
  }
}

pub spec fn parts_dips_so_far(choices: [Choice], open: OpenLine) -> Bool {
  every dip: Dip {
    if is_dip(dip, open.openness) and must_part(dip, open.gaps) and dip.rise < choices.size {
      is_parted(dip, choices)
    }
  }
}

pub proof fn follow_mouth(open: OpenLine, mouth: Mouth, choices: [Choice]) {
  require 0 < choices.size <= open.gaps.size

  spec at = choices.size - 1

  require is_mouth_after(mouth, choices[..at], open)

  spec next = open.mouth_after(mouth, at, choices[at].is_joined)
  claim if next is some(after) { is_mouth_after(after, choices, open) }
  claim parts_dips_so_far(choices, open)
    == (parts_dips_so_far(choices[..at], open) and next is not none)

  // The dip that's left whole ends here.
  prove every fall in 0..at {
    if next is none
        and is_closed_since(fall, choices[..at], open)
        and (mouth is :must_part) == can_part_since(fall, at, open.gaps) {
      spec dip = Dip { fall, rise: at }
      is_dip(dip, open.openness) and must_part(dip, open.gaps) and not is_parted(dip, choices)
    }
  }
}
