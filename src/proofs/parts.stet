// Why a part of a line has the line's own walls, except in a dip that it breaks.
part of dips

pub spec fn walled_gap(at: Int, open: OpenLine) -> Gap {
  require 0 <= at < open.gaps.size

  if open.gaps[at] is :free(_) and is_place_for_wall(at, open) { :wall } else { open.gaps[at] }
}

// The piece's vowels are those of the whole line, from the vowel `shift` on.
pub spec fn has_vowels_of(piece: OpenLine, whole: OpenLine, shift: Int) -> Bool {
  0 <= shift
    and shift + piece.openness.size <= whole.openness.size
    and every vowel, level in piece.openness { level == whole.openness[shift + vowel] }
}

spec fn shifted(dip: Dip, shift: Int) -> Dip {
  require 0 <= dip.fall + shift <= dip.rise + shift <= Size.max_items()

  Dip { fall: dip.fall + shift, rise: dip.rise + shift }
}

pub proof fn dips_are_apart(open: OpenLine, dip: Dip) {
  require is_dip(dip, open.openness)
  claim is_outside_dips(dip.fall, open) and is_outside_dips(dip.rise + 1, open)
  claim every other: Dip {
    if is_dip(other, open.openness) and other.fall <= dip.rise and dip.fall <= other.rise {
      other == dip
    }
  }
}

proof fn same_dip(piece: OpenLine, whole: OpenLine, shift: Int, dip: Dip) {
  require has_vowels_of(piece, whole, shift) and dip.fall < dip.rise < piece.gaps.size
  claim is_dip(dip, piece.openness) == is_dip(shifted(dip, shift), whole.openness)
}

// The piece's gaps in `from..to` are the whole line's, and on the same side of the stress.
pub spec fn has_gaps_of(piece: OpenLine, whole: OpenLine, shift: Int, from: Int, to: Int) -> Bool {
  has_vowels_of(piece, whole, shift)
    and 0 <= from <= to <= piece.gaps.size
    and every at in from..to {
      piece.gaps[at] == whole.gaps[shift + at]
        and (at >= piece.stress) == (shift + at >= whole.stress)
    }
}

proof fn same_place(piece: OpenLine, whole: OpenLine, shift: Int, dip: Dip, at: Int) {
  require dip.fall < dip.rise and has_gaps_of(piece, whole, shift, dip.fall, dip.rise + 1)
  claim is_best_place(at, dip, piece) == is_best_place(shift + at, shifted(dip, shift), whole)
}

proof fn same_wall(piece: OpenLine, whole: OpenLine, shift: Int, from: Int, to: Int, at: Int) {
  require has_gaps_of(piece, whole, shift, from, to) and from <= at < to
  require is_outside_dips(shift + from, whole) and is_outside_dips(shift + to, whole)
  claim walled_gap(at, piece) == walled_gap(shift + at, whole)

  prove every dip: Dip {
    if is_dip(dip, piece.openness) and is_best_place(at, dip, piece) {
      is_place_for_wall(shift + at, whole)
    }
  } by {
    same_dip(piece, whole, shift, dip)
    prove not is_inside(shift + from, shifted(dip, shift), whole)
      and not is_inside(shift + to, shifted(dip, shift), whole)
    same_place(piece, whole, shift, dip, at)
  }

  prove every dip: Dip {
    if is_dip(dip, whole.openness) and is_best_place(shift + at, dip, whole) {
      is_place_for_wall(at, piece)
    }
  } by {
    prove not is_inside(shift + from, dip, whole) and not is_inside(shift + to, dip, whole)
    same_dip(piece, whole, shift, shifted(dip, -shift))
    same_place(piece, whole, shift, shifted(dip, -shift), at)
  }
}

// Between two vowels that are in no dip, the piece has the whole line's walls.
pub proof fn same_walls(piece: OpenLine, whole: OpenLine, shift: Int, from: Int, to: Int) {
  require has_gaps_of(piece, whole, shift, from, to)
  require is_outside_dips(shift + from, whole) and is_outside_dips(shift + to, whole)
  claim every at in from..to { walled_gap(at, piece) == walled_gap(shift + at, whole) } by {
    same_wall(piece, whole, shift, from, to, at)
  }
}

// The piece has only some of the dip's vowels, so it has no dip there, and no wall.
pub proof fn broken_dip(piece: OpenLine, whole: OpenLine, shift: Int, dip: Dip) {
  require has_vowels_of(piece, whole, shift) and is_dip(dip, whole.openness)
  require dip.fall < shift or dip.rise >= shift + piece.gaps.size

  claim every other: Dip {
    if is_dip(other, piece.openness) {
      shift + other.rise < dip.fall or shift + other.fall > dip.rise
    }
  }

  claim every at, gap in piece.gaps {
    if dip.fall <= shift + at <= dip.rise { walled_gap(at, piece) == gap }
  }
}
