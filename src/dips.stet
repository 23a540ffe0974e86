// The mouth can't close and open again within one syllable, so "piedra y agua" has to part on one
// side of its y. This module chooses the side, and puts a wall there.
part proofs/dips, proofs/mouth, proofs/parts

import ./meter { Choice, Gap, Line, Reading, greatest_force }

// A line whose dips have no walls yet, and how far the mouth opens for each of its vowels.
pub data OpenLine { gaps: List<Gap>, stress: Size, openness: List<Int> }
  where stress <= gaps.size and openness.size == gaps.size + 1

// The mouth closes across the gap `fall`, and stays as it is until it opens across the gap `rise`.
pub data Dip { fall: Size, rise: Size }

pub spec fn is_dip(dip: Dip, openness: [Int]) -> Bool {
  dip.fall < dip.rise < openness.size - 1
    and openness[dip.fall] > openness[dip.fall + 1]
    and openness[dip.rise] < openness[dip.rise + 1]
    and every at in dip.fall + 1..dip.rise { openness[at] == openness[at + 1] }
}

// A dip may stay whole only if each of its gaps is a diphthong or the poet's join.
spec fn must_part(dip: Dip, gaps: [Gap]) -> Bool {
  any at in dip.fall..dip.rise + 1 {
    gaps.get(at) is some(:free(license)) and not license.is_diaeresis()
  }
}

spec fn is_parted(dip: Dip, choices: [Choice]) -> Bool {
  any at in dip.fall..dip.rise + 1 { at < choices.size and not choices[at].is_joined }
}

pub spec fn parts_every_dip(choices: [Choice], open: OpenLine) -> Bool {
  every dip: Dip {
    if is_dip(dip, open.openness) and must_part(dip, open.gaps) { is_parted(dip, choices) }
  }
}

// The reading obeys the marks and parts each dip, but anywhere that it likes. It may use a wall,
// since parting there needs no license, or else ignore it.
pub spec fn is_way_to_say(reading: Reading, open: OpenLine, walled: Line) -> Bool {
  reading.stress == open.stress
    and reading.choices.size == open.gaps.size == walled.gaps.size
    and parts_every_dip(reading.choices, open)
    and every at, choice in reading.choices {
      meter.is_allowed(choice) and (choice.gap == open.gaps[at] or choice.gap == walled.gaps[at])
    }
}

// Some reading that keeps to the walls is just as long as `other`, and no more forced.
pub spec fn is_matched(other: Reading, walled: Line) -> Bool {
  any kept: Reading {
    meter.is_reading_of(kept, walled)
      and kept.length() == other.length()
      and meter.total_force(kept.choices) <= meter.total_force(other.choices)
  }
}

fn find_dips(openness: [Int]) -> List<Dip> {
  claim every dip in result { is_dip(dip, openness) }
  claim every dip: Dip {
    if is_dip(dip, openness) { result.has(dip) }
  }

  var dips = List<Dip>(), last_fall: Size? = none
  for at in 0..openness.size - 1 {
    invariant every dip: Dip {
      if is_dip(dip, openness) and dip.fall < at <= dip.rise { last_fall == some(dip.fall) }
    }

    invariant if last_fall is some(fall) {
      fall < at
        and openness[fall] > openness[fall + 1]
        and every level in fall + 1..at { openness[level] == openness[level + 1] }
    }

    if openness[at + 1] < openness[at] {
      last_fall = at
    } else if openness[at + 1] > openness[at] and last_fall.take() is some(fall) {
      dips.push(Dip { fall, rise: at })
    }
  }

  dips
}

// The vowel is at the bottom of the dip.
pub spec fn is_inside(vowel: Int, dip: Dip, open: OpenLine) -> Bool {
  is_dip(dip, open.openness) and dip.fall < vowel <= dip.rise
}

pub spec fn is_outside_dips(vowel: Int, open: OpenLine) -> Bool {
  every dip: Dip { not is_inside(vowel, dip, open) }
}

pub spec fn are_dips_of_vowels(found: [Dip?], open: OpenLine) -> Bool {
  found.size == open.openness.size and every vowel, place in found {
    if place is some(dip) { is_inside(vowel, dip, open) } else { is_outside_dips(vowel, open) }
  }
}

pub fn OpenLine.dip_of_each_vowel(self) -> List<Dip?> {
  claim are_dips_of_vowels(result, self)

  var found: List<Dip?> = List.filled(@openness.size, none)
  dips = find_dips(@openness)
  for index, dip in dips {
    invariant found.size == @openness.size and every vowel, place in found {
      if place is some(done) {
        is_inside(vowel, done, self)
      } else {
        every done in dips[..index] { not is_inside(vowel, done, self) }
      }
    }

    for vowel in dip.fall + 1..dip.rise + 1 { found[vowel] = dip }
  }

  found
}

// Whether the syllable so far has closed. If it has, and more than diphthongs and the poet's joins
// hold it together, it has to part before it opens again.
pub type Mouth = open | closed | must_part

// Follows a reading across one gap. Returns none if that leaves a dip whole that has to part.
pub fn OpenLine.mouth_after(self, mouth: Mouth, at: Size, is_joined: Bool) -> Mouth? {
  require at < @gaps.size

  if not is_joined { return :open }
  can_part = @gaps[at] is :free(license) and not license.is_diaeresis()
  (before, after) = (@openness[at], @openness[at + 1])
  if after < before {
    return if can_part { :must_part } else { :closed }
  }

  if mouth is :open { return :open }
  if can_part or mouth is :must_part {
    return if after > before { none } else { :must_part }
  }

  if after > before { :open } else { :closed }
}

// The ranks of the places for a dip's wall, from worst to best. A wall takes a join away from the
// line, so the best place is the one whose join the line needs least.
const cannot_part = 0    // the poet's join, or a diphthong before the last stress
const between_words = 1  // ordinary speech joins here, so a wall makes the line longer

// Where the vowels are apart anyway, the wall only rules out a license, and a more forced one is
// less of a loss. Those places take a rank for each force.
const most_forced_join = between_words + greatest_force

// A wall after the last stress can't change the length. Between vowels that are apart anyway, it
// doesn't even change how the line is said.
const joined_after_stress = most_forced_join + 1
const apart_after_stress = joined_after_stress + 1
const parted_already = apart_after_stress + 1  // the dip needs no wall

fn suitability(gap: Gap, is_after_stress: Bool) -> Int {
  match gap {
    :wall | :marked(:split) => parted_already
    :marked(:join) => cannot_part
    :free(license) if is_after_stress and license.joins => apart_after_stress
    :free(_) if is_after_stress => joined_after_stress
    :free(license) if license.joins => between_words + license.force
    :free(license) => if license.is_diaeresis() { cannot_part } else { between_words }
  }
}

// Returns the first of the most suitable gaps. Returns none if the dip is parted already, or if the
// poet has joined every gap in it that isn't a diphthong.
fn place_for_wall(open: OpenLine, dip: Dip) -> Size? {
  require dip.fall < dip.rise < open.gaps.size
  claim if result is some(at) { is_best_place(at, dip, open) and open.gaps[at] is :free(_) }
  claim every at in dip.fall..dip.rise + 1 {
    if is_best_place(at, dip, open) and open.gaps[at] is :free(_) { result == some(at) }
  }

  claim if result is none and must_part(dip, open.gaps) { is_closed(dip, open.gaps) }

  var best: Size? = none, best_score = cannot_part
  for at in dip.fall..dip.rise + 1 {
    invariant every earlier in dip.fall..at { score_at(earlier, open) <= best_score }
    invariant if best is some(place) {
      dip.fall <= place < at
        and score_at(place, open) == best_score > 0
        and every earlier in dip.fall..place { score_at(earlier, open) < best_score }
    } else {
      best_score == 0
    }

    score = suitability(open.gaps[at], at >= open.stress)
    if score > best_score {
      best = at
      best_score = score
    }
  }

  if best is some(at) and open.gaps[at] is :free(_) { at } else { none }
}

// Nothing changes, except that some free gaps become walls.
pub spec fn only_adds_walls(walled: Line, open: OpenLine) -> Bool {
  walled.stress == open.stress
    and walled.gaps.size == open.gaps.size
    and every at, gap in open.gaps {
      walled.gaps[at] == gap or gap is :free(_) and walled.gaps[at] is :wall
    }
}

pub fn OpenLine.walled(self) -> Line {
  claim only_adds_walls(result, self)

  // Each dip's wall depends on nothing outside that dip.
  claim every at, gap in result.gaps { gap == walled_gap(at, self) }

  // The walls part every dip.
  claim every reading: Reading {
    if meter.is_reading_of(reading, result) { is_way_to_say(reading, self, result) }
  }

  // They lose no length that the line could have, and make none more forced.
  claim every other: Reading {
    if is_way_to_say(other, self, result) { is_matched(other, result) }
  }

  var gaps = @gaps
  dips = find_dips(@openness)
  for index, dip in dips {
    invariant has_only_best_walls(gaps, self)
    invariant every done in dips[..index] {
      every at in done.fall..done.rise + 1 {
        if is_best_place(at, done, self) and @gaps[at] is :free(_) { gaps[at] is :wall }
      }
    }

    invariant every done in dips[..index] {
      if must_part(done, @gaps) { is_closed(done, gaps) }
    }

    if place_for_wall(self, dip) is some(at) { gaps[at] = :wall }
  }

  walled = Line { gaps, stress: @stress }
  prove every other: Reading {
    if is_way_to_say(other, self, walled) { is_matched(other, walled) }
  } by {
    move_to_walls(other, self, walled, 0)
  }

  walled
}
