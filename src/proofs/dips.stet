// Why the walls lose no reading: one that joins across a wall parts its dip somewhere else, and
// swapping the two places keeps its length and doesn't add to its force.
part of dips

// No reading can join the whole dip.
spec fn is_closed(dip: Dip, gaps: [Gap]) -> Bool {
  any at in dip.fall..dip.rise + 1 { gaps.get(at) is some(:wall | :marked(:split)) }
}

spec fn score_at(at: Int, open: OpenLine) -> Int {
  if 0 <= at < open.gaps.size { suitability(open.gaps[at], at >= open.stress) } else { 0 }
}

spec fn is_best_place(at: Int, dip: Dip, open: OpenLine) -> Bool {
  dip.fall <= at <= dip.rise and score_at(at, open) > 0 and every other in dip.fall..dip.rise + 1 {
    score_at(other, open) <= score_at(at, open)
      and if other < at { score_at(other, open) < score_at(at, open) }
  }
}

spec fn is_place_for_wall(at: Int, open: OpenLine) -> Bool {
  any dip: Dip { is_dip(dip, open.openness) and is_best_place(at, dip, open) }
}

spec fn has_only_best_walls(gaps: [Gap], open: OpenLine) -> Bool {
  gaps.size == open.gaps.size and every at, gap in open.gaps {
    gaps[at] == gap or gaps[at] is :wall and gap is :free(_) and is_place_for_wall(at, open)
  }
}

spec fn with_choice(reading: Reading, at: Int, gap: Gap, is_joined: Bool) -> Reading {
  require 0 <= at < reading.choices.size

  Reading { ..reading, choices: reading.choices.with_item_at(at, Choice { gap, is_joined }) }
}

proof fn change_one_choice(reading: Reading, at: Int, gap: Gap, is_joined: Bool) {
  require 0 <= at < reading.choices.size

  spec changed = with_choice(reading, at, gap, is_joined)
  claim changed.length()
    == reading.length()
      + if at < reading.stress { Int(reading.choices[at].is_joined) - Int(is_joined) } else { 0 }
  claim meter.total_force(changed.choices)
    == meter.total_force(reading.choices)
      - meter.force_of(reading.choices[at])
      + meter.force_of(changed.choices[at])

  prove changed.choices[..reading.stress]
    == if at < reading.stress {
      reading.choices[..reading.stress].with_item_at(at, Choice { gap, is_joined })
    } else {
      reading.choices[..reading.stress]
    }
}

// `moved` is as good as `other`, and keeps to the walls as far as the gap `at`.
spec fn is_step(moved: Reading, other: Reading, open: OpenLine, walled: Line, at: Int) -> Bool {
  is_way_to_say(moved, open, walled)
    and keeps_walls_before(at + 1, moved, walled)
    and moved.length() == other.length()
    and meter.total_force(moved.choices) <= meter.total_force(other.choices)
}

spec fn keeps_walls_before(end: Int, reading: Reading, walled: Line) -> Bool {
  end <= reading.choices.size == walled.gaps.size
    and every at in 0..end { reading.choices[at].gap == walled.gaps[at] }
}

// The reading is parted at the wall already, or else the wall comes after the last stress.
proof fn take_wall(other: Reading, open: OpenLine, walled: Line, at: Int) {
  require is_way_to_say(other, open, walled) and keeps_walls_before(at, other, walled)
  require 0 <= at < walled.gaps.size and walled.gaps[at] is :wall
  require at >= other.stress or not other.choices[at].is_joined

  spec moved = with_choice(other, at, :wall, false)
  claim is_step(moved, other, open, walled, at)
}

// The reading joins across the wall at `at`, and parts the dip at `parted` instead.
proof fn swap_with_wall(
  other: Reading,
  open: OpenLine,
  walled: Line,
  dip: Dip,
  at: Int,
  parted: Int,
) {
  require has_only_best_walls(walled.gaps, open)
  require is_way_to_say(other, open, walled) and keeps_walls_before(at, other, walled)
  require is_dip(dip, open.openness) and is_best_place(at, dip, open)
  require walled.gaps[at] is :wall and at < other.stress and other.choices[at].is_joined
  require dip.fall <= parted <= dip.rise and not other.choices[parted].is_joined

  spec half = with_choice(other, at, :wall, false)
  spec moved = with_choice(half, parted, open.gaps[parted], true)
  claim is_step(moved, other, open, walled, at)

  prove open.gaps[parted] is :free(_) and parted < other.stress

  prove not is_place_for_wall(parted, open)
  change_one_choice(other, at, :wall, false)
  change_one_choice(half, parted, open.gaps[parted], true)

  // The wall took the dip's most forced join, so the one that replaces it is no worse.
  prove meter.force_of(moved.choices[parted]) <= meter.force_of(other.choices[at])
  prove every second: Dip {
    if is_dip(second, open.openness) and is_parted(second, other.choices) {
      is_parted(second, moved.choices)
    }
  }
}

proof fn move_to_one_wall(other: Reading, open: OpenLine, walled: Line, at: Int) {
  require has_only_best_walls(walled.gaps, open) and 0 <= at < walled.gaps.size
  require is_way_to_say(other, open, walled) and keeps_walls_before(at, other, walled)
  claim any moved: Reading { is_step(moved, other, open, walled, at) }

  if other.choices[at].gap == walled.gaps[at] {
    // It keeps to this wall already.
    prove is_step(other, other, open, walled, at)
  } else if at >= other.stress or not other.choices[at].is_joined {
    take_wall(other, open, walled, at)
  } else {
    prove every dip: Dip {
      if is_dip(dip, open.openness) and is_best_place(at, dip, open) {
        any moved: Reading { is_step(moved, other, open, walled, at) }
      }
    } by {
      prove every parted in dip.fall..dip.rise + 1 {
        if not other.choices[parted].is_joined {
          any moved: Reading { is_step(moved, other, open, walled, at) }
        }
      } by {
        swap_with_wall(other, open, walled, dip, at, parted)
      }
    }
  }
}

proof fn move_to_walls(other: Reading, open: OpenLine, walled: Line, at: Int) {
  require has_only_best_walls(walled.gaps, open) and walled.stress == open.stress and at >= 0
  require is_way_to_say(other, open, walled) and keeps_walls_before(at, other, walled)
  decreases walled.gaps.size - at
  claim is_matched(other, walled)

  if at < walled.gaps.size {
    move_to_one_wall(other, open, walled, at)
    prove every moved: Reading {
      if is_step(moved, other, open, walled, at) { is_matched(other, walled) }
    } by {
      move_to_walls(moved, open, walled, at + 1)
    }
  }
}
