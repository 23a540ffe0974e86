// The mouth can't close and open again within one syllable, so "piedra y agua" has to part on one
// side of its y. This module chooses the side, and puts a wall there.
import ./meter { Gap, Line }

// A line whose dips have no walls yet, and how far the mouth opens for each of its vowels.
pub data OpenLine { line: Line, openness: List<Int> } where openness.size == line.gaps.size + 1

// The mouth closes across the gap `fall`, and stays as it is until it opens across the gap `rise`.
data Dip { fall: Size, rise: Size }

fn find_dips(openness: [Int]) -> List<Dip> {
  var dips = List<Dip>(), last_fall: Size? = none
  for at in 0..openness.size - 1 {
    if openness[at + 1] < openness[at] {
      last_fall = at
    } else if openness[at + 1] > openness[at] and last_fall.take() is some(fall) {
      dips.push(Dip { fall, rise: at })
    }
  }

  dips
}

// How well a gap suits a dip's wall, or 0 if the dip can't part there. The best place takes away
// the join that the line needs least: one after the last stress, which couldn't shorten it, or else
// the most forced. Failing those, the dip parts between words.
fn suitability(gap: Gap, is_after_stress: Bool) -> Int {
  match gap {
    :wall | :marked(:split) => meter.greatest_force + 4
    :marked(:join) => 0
    :free(license) if is_after_stress => meter.greatest_force + if license.joins { 3 } else { 2 }
    :free(license) if license.joins => license.force + 1
    :free(license) => if license.is_diaeresis() { 0 } else { 1 }
  }
}

// Returns the first of the most suitable gaps. Returns none if the dip is parted already, or if the
// poet has joined every gap in it that isn't a diphthong.
fn place_for_wall(line: Line, dip: Dip) -> Size? {
  var best: Size? = none, best_score = 0
  for at in dip.fall..dip.rise + 1 {
    score = suitability(line.gaps[at], at >= line.stress)
    if score > best_score {
      best = at
      best_score = score
    }
  }

  if best is some(at) and line.gaps[at] is :free(_) { at } else { none }
}

pub fn OpenLine.walled(self) -> Line {
  claim result.gaps.size == @line.gaps.size
  claim every at, gap in @line.gaps {
    if gap is :marked(_) { result.gaps[at] == gap }
  }

  var gaps = @line.gaps
  for dip in find_dips(@openness) {
    if place_for_wall(@line, dip) is some(at) { gaps[at] = :wall }
  }

  Line { gaps, stress: @line.stress }
}
