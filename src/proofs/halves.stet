// Why the survey tallies each half as if it had been walled and read as a line of its own.
part of halves

spec fn Survey.is_of(self, open: OpenLine) -> Bool {
  @open.gaps == open.gaps
    and dips.are_dips_of_vowels(@dip_of_vowel, open)
    and @walled.gaps.size == open.gaps.size
    and every at, gap in @walled.gaps { gap == dips.walled_gap(at, open) }
}

// They're the half's gaps before its last stress, with its own walls.
spec fn are_counted_gaps(gaps: [Gap], half: OpenLine) -> Bool {
  gaps.size == half.stress and every at, gap in gaps { gap == dips.walled_gap(at, half) }
}

spec fn is_dip_of(vowel: Int, found: Dip?, open: OpenLine) -> Bool {
  if found is some(dip) {
    dips.is_inside(vowel, dip, open)
  } else {
    dips.is_outside_dips(vowel, open)
  }
}

proof fn walls_of_first_half(
  open: OpenLine,
  cut: Cut,
  found: Dip?,
  walled_until: Size,
  anew_from: Size,
) {
  require cut.at < open.stress and is_dip_of(cut.shared_gaps(), found, open)
  require walled_until == (found?.fall else cut.shared_gaps())
  require anew_from
    == if found is some(dip) and dip.rise < cut.at { dip.fall } else { cut.shared_gaps() }

  spec half = first_half(open, cut)
  spec end = first_half(open, cut, anew_from)
  claim every at in 0..walled_until { dips.walled_gap(at, half) == dips.walled_gap(at, open) }
  claim every at in walled_until..anew_from { dips.walled_gap(at, half) == open.gaps[at] }
  claim every at in anew_from..cut.at {
    dips.walled_gap(at, half) == dips.walled_gap(at - anew_from, end)
  }

  // No other dip overlaps that one, so the half can be taken in three pieces.
  if found is some(dip) { dips.dips_are_apart(open, dip) }

  // The half begins with the line's own walls.
  dips.same_walls(half, open, 0, 0, walled_until)

  // It has none in a dip that the cut breaks.
  if found is some(dip) and dip.rise >= cut.at { dips.broken_dip(half, open, 0, dip) }

  // The rest are those of its ending.
  dips.same_walls(end, half, anew_from, 0, cut.at - anew_from)
}

proof fn walls_of_second_half(open: OpenLine, cut: Cut, found: Dip?, walled_from: Size) {
  spec start = cut.at + 1
  spec stress = open.stress

  require cut.at < stress and is_dip_of(start, found, open)
  require walled_from == if found is some(dip) { min(dip.rise + 1, stress) } else { start }

  spec half = second_half(open, cut)
  claim every at in start..walled_from { dips.walled_gap(at - start, half) == open.gaps[at] }
  claim every at in walled_from..stress {
    dips.walled_gap(at - start, half) == dips.walled_gap(at, open)
  }

  // The half has no wall in a dip that the cut breaks, and the line's walls after that.
  if found is some(dip) { dips.broken_dip(half, open, start, dip) }
  if walled_from < stress {
    dips.same_walls(half, open, start, walled_from - start, half.gaps.size)
  }
}

proof fn weigh_half(half: OpenLine, length: Length) {
  spec best = half.walled().best_reading(length)
  claim every gaps: List<Gap> {
    if are_counted_gaps(gaps, half) {
      meter.least_force(gaps, meter.splits_before_stress(length))
        == if is_way_to_count(best, half, length) {
          some(meter.total_force(best.choices))
        } else {
          none
        }
    }
  }
}

// A division that fits keeps to every mark of the whole line, unless it's cut at a join.
pub proof fn keeps_marks(division: Division, open: OpenLine, wanted: Halves) {
  require is_cut_of(division.cut, open) and division.fits(open, wanted)
  require open.gaps[division.cut.at] is not :marked(:join)

  spec choices = division.first.choices + [division.cut.choice()] + division.second.choices
  claim choices.size == open.gaps.size and every at, gap in open.gaps {
    if gap is :marked(mark) { choices[at].is_joined == (mark is :join) }
  }
}
