import ./meter { License }
import ./readings { sum_of_forces }

// A gap, and how far the mouth opens for the vowel after it.
data Step { gap: Gap, openness: Openness }
type Openness = Int where 1 <= it <= 3
type Steps = List<Step> where it.size <= 7

// Does some syllable close and open again, though it has a gap that's more than a diphthong or the
// poet's join?
pub fn has_unsayable_syllable(open: OpenLine, joins: [Bool]) -> Bool {
  for from in 0..joins.size {
    for to in from + 1..joins.size {
      floor = open.openness[from + 1..to + 1]
      is_dip = floor.all(level => level == floor[0])
        and open.openness[from] > floor[0]
        and open.openness[to + 1] > floor[0]
      can_part = open.gaps[from..to + 1].any(gap => {
        gap is :free(license) and license.title != "diaeresis"
      })

      if is_dip and can_part and joins[from..to + 1].all(is_joined => is_joined) { return true }
    }
  }

  false
}

// Tries every way to say the open line, and returns the length and total force of each. Parting at
// one of the walls costs nothing.
fn every_way_to_say(open: OpenLine, walled: Line) -> List<(Int, Int)> {
  var found = List<(Int, Int)>()
  for bits in 0..(1 << walled.gaps.size) {
    joins = List.filled_by(walled.gaps.size, at => ((bits >> at) & 1) == 1)
    var force = 0, is_allowed = not has_unsayable_syllable(open, joins)
    for at, gap in open.gaps {
      match gap {
        :marked(:join) => if not joins[at] { is_allowed = false }
        :marked(:split) | :wall => if joins[at] { is_allowed = false }
        :free(license) => if license.joins == joins[at] {
          if joins[at] or walled.gaps[at] is not :wall { force += license.force }
        }
      }
    }

    length = joins[..open.stress].count(is_joined => not is_joined) + 2
    if is_allowed { found.push((length, force)) }
  }

  found
}

fn expect_no_loss(open: OpenLine) {
  walled = open.walled()
  ways = every_way_to_say(open, walled)
  for length in 1..walled.gaps.size + 4 {
    reading = walled.best_reading(length)
    best = ways.min_by(((found, cost)) => ((found - length).abs(), cost))
    expect best == some((reading.length(), sum_of_forces(reading)))
    expect not has_unsayable_syllable(open, readings.joins(reading))
  }
}

test "walls lose nothing, beside trying every way to say a line" (
  first: Openness,
  steps: Steps,
  tail: u8,
) {
  expect_no_loss(OpenLine {
    gaps: steps.map(step => step.gap),
    stress: max(steps.size - Int(tail % 4), 0),
    openness: [first] + steps.map(step => step.openness),
  })
}

test "walls lose nothing in any dip of two or three gaps, wherever the stress is" {
  licenses: List<License> = [
    :hiatus_before_last_stress,
    :unstressed_hiatus,
    :usual_diaeresis,
    :unstressed_synaeresis,
    :glide_join,
  ]
  kinds = licenses.map(license => Gap.free(license)) + [:wall, :marked(:join), :marked(:split)]
  for fall in kinds {
    for rise in kinds {
      for stress in 0..3 {
        expect_no_loss(OpenLine { gaps: [fall, rise], stress, openness: [3, 1, 2] })
      }

      for level in kinds {
        for stress in 0..4 {
          expect_no_loss(OpenLine { gaps: [fall, level, rise], stress, openness: [3, 2, 2, 3] })
        }
      }
    }
  }
}
