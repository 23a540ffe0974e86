import ./readings { joins, sum_of_forces }

fn walls(count: Size) -> List<Gap> { List.filled(count, Gap.wall) }

test "the last stress adds a syllable, or takes one or two away" {
  lengths = [7, 6, 5, 4].map(stress => Line { gaps: walls(7), stress }.natural_reading().length())
  expect lengths == [9, 8, 7, 6]
  expect Line { gaps: walls(7), stress: 5 }.natural_reading().syllables() == 8
  expect Line { gaps: [], stress: 0 }.natural_reading().length() == 2
}

test "the mildest license goes first, and the earlier of two equal ones" {
  gaps: List<Gap> = [
    :free(:unstressed_hiatus),
    :free(:hiatus_before_stress),
    :free(:hiatus_before_stress),
  ]
  line = Line { gaps, stress: 3 }
  expect joins(line.best_reading(2)) == [true, true, true]
  expect joins(line.best_reading(3)) == [true, false, true]
  expect joins(line.best_reading(4)) == [true, false, false]
}

// Each license has to be taken before the next one, even where it comes later in the line.
fn expect_mildest_first(licenses: [License]) {
  for at in 1..licenses.size {
    line = Line { gaps: [:free(licenses[at]), :free(licenses[at - 1])], stress: 2 }
    taken = line.best_reading(3).choices.filter_map(choice => choice.license())
    expect taken == [licenses[at - 1]]
  }
}

// The proofs take the weights as they are, so only this test holds them to the order in NOTES.md.
test "licenses are weighed in the order that the notes give" {
  expect_mildest_first([
    :hiatus_before_last_stress,
    :hiatus_at_punctuation,
    :hiatus_before_stress,
    :usual_diaeresis,
    :hiatus_after_stress,
    :unstressed_hiatus,
    :harsh_diaeresis,
    :weak_cut,
  ])
  expect_mildest_first([
    :unstressed_synaeresis,
    :stressed_synaeresis,
    :harsh_synaeresis,
    :glide_join,
  ])
}

test "marks hold even when the line then can't fit" {
  line = Line { gaps: [:marked(:join), :marked(:split)], stress: 2 }
  expect joins(line.best_reading(each(1, 2, 3, 4, Int.max_value()))) == [true, false]
}

// Tries every way to join the gaps, and returns the length and total force of each allowed one.
fn every_reading(gaps: [Gap], stress: Size) -> List<(Int, Int)> {
  var found = List<(Int, Int)>()
  for bits in 0..(1 << gaps.size) {
    var syllables = 1, after_stress = 0, force = 0, is_allowed = true
    for at, gap in gaps {
      is_joined = ((bits >> at) & 1) == 1
      if not is_joined { syllables += 1 }
      if not is_joined and at >= stress { after_stress += 1 }
      match gap {
        :marked(:join) => if not is_joined { is_allowed = false }
        :marked(:split) | :wall => if is_joined { is_allowed = false }
        :free(license) => if license.joins == is_joined { force += license.force }
      }
    }

    if is_allowed { found.push((syllables + 1 - after_stress, force)) }
  }

  found
}

type ShortGaps = List<Gap> where it.size <= 9
type ShortLength = Int where 1 <= it <= 12

test "agrees with trying every reading" (gaps: ShortGaps, tail: u8, length: ShortLength) {
  stress = max(gaps.size - Int(tail % 4), 0)
  reading = Line { gaps, stress }.best_reading(length)
  best = every_reading(gaps, stress).min_by(((found, cost)) => ((found - length).abs(), cost))
  expect best == some((reading.length(), sum_of_forces(reading)))
}
