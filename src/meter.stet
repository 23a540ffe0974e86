// Counts a line's syllables, and finds its least forced reading. A line is only the gaps between
// its vowels here: every gap that isn't joined begins a new syllable.
part proofs/meter, proofs/least_force

pub type Mark = join | split

// The ways to depart from ordinary speech. The greater a license's force, the more it strains the
// line. A reading's forces add up. The module `licenses` says which one each place needs.
pub table License           | joins: Bool | force: Force | title: Str {
  hiatus_before_last_stress | false       | 1            | "hiatus"
  hiatus_at_punctuation     | false       | 2            | "hiatus"
  hiatus_before_stress      | false       | 3            | "hiatus"
  usual_diaeresis           | false       | 4            | "diaeresis"
  hiatus_after_stress       | false       | 5            | "hiatus"
  unstressed_hiatus         | false       | 6            | "hiatus"
  harsh_diaeresis           | false       | 7            | "diaeresis"
  weak_cut                  | false       | 8            | "weak cut"
  unstressed_synaeresis     | true        | 1            | "synaeresis"
  stressed_synaeresis       | true        | 2            | "synaeresis"
  harsh_synaeresis          | true        | 3            | "synaeresis"
  glide_join                | true        | 4            | "forced join"
}

pub fn License.is_diaeresis(self) -> Bool { self is :usual_diaeresis | :harsh_diaeresis }

pub const greatest_force = 8

type Force = Int where 1 <= it <= greatest_force

// What lies between one vowel and the next.
pub type Gap =
  | marked(Mark)   // the poet has decided
  | wall           // the vowels can't be said together, as when a consonant is between them
  | free(License)  // the license would reverse what ordinary speech does here

pub fn Gap.is_naturally_joined(self) -> Bool {
  match self {
    :marked(mark) => mark is :join
    :wall => false
    :free(license) => not license.joins
  }
}

// `stress` is the place of the last stressed vowel, so that many gaps come before it.
pub data Line { gaps: List<Gap>, stress: Size } where stress <= gaps.size

pub data Choice { gap: Gap, is_joined: Bool }

// Returns none if the choice is what ordinary speech or the poet asks for.
pub fn Choice.license(self) -> License? {
  claim (result?.force else 0) == force_of(self)

  if @gap is :free(license) and license.joins == @is_joined { license } else { none }
}

pub fn Choice.force(self) -> Int {
  claim result == force_of(self)

  @license()?.force else 0
}

// One way to say a line, with a choice for each of its gaps.
pub data Reading { choices: List<Choice>, stress: Size } where stress <= choices.size

fn splits(choices: [Choice]) -> Int { choices.count(choice => not choice.is_joined) }

pub fn Reading.syllables(self) -> Int {
  claim result == split_count(@choices) + 1

  splits(@choices) + 1
}

// As verse, a line always has its first syllable and one after its last stress. Each split before
// that stress adds another.
const shortest_length = 2

pub fn length_with(counted_splits: Size) -> Int { shortest_length + counted_splits }

fn splits_for(length: Length) -> Int { length - shortest_length }

// The same rule for the claims, which is kept apart so that one slip can't change both.
pub spec fn splits_before_stress(length: Int) -> Int { length - 2 }

// The length of the line as verse, which always runs to one syllable after the last stress.
pub fn Reading.length(self) -> Int {
  spec after_stress = @choices[@stress..].count(choice => not choice.is_joined)
  claim if after_stress == 0 { result == @syllables() + 1 }
  claim if after_stress == 1 { result == @syllables() }
  claim if after_stress == 2 { result == @syllables() - 1 }

  length_with(splits(@choices[..@stress]))
}

pub spec fn is_allowed(choice: Choice) -> Bool {
  match choice.gap {
    :marked(:join) => choice.is_joined
    :marked(:split) | :wall => not choice.is_joined
    :free(_) => true
  }
}

spec fn are_choices_for(choices: [Choice], gaps: [Gap]) -> Bool {
  choices.size == gaps.size
    and every at in 0..gaps.size { choices[at].gap == gaps[at] and is_allowed(choices[at]) }
}

pub spec fn is_reading_of(reading: Reading, line: Line) -> Bool {
  reading.stress == line.stress and are_choices_for(reading.choices, line.gaps)
}

pub spec fn force_of(choice: Choice) -> Int {
  if choice.gap is :free(license) and license.joins == choice.is_joined { license.force } else { 0 }
}

pub spec fn total_force(choices: [Choice]) -> Int { choices.sum(choice => force_of(choice)) }

pub spec fn split_count(choices: [Choice]) -> Int { choices.count(choice => not choice.is_joined) }

// If `best` misses what's wanted, `other` misses it on the same side, and by at least as much.
spec fn is_no_nearer(other: Int, best: Int, wanted: Int) -> Bool {
  (best >= wanted or other <= best) and (best <= wanted or other >= best)
}

// `other` is no nearer to the wanted count, and if it has the same count it's no less forced.
spec fn is_no_better(other: [Choice], best: [Choice], wanted: Int) -> Bool {
  is_no_nearer(split_count(other), split_count(best), wanted)
    and if split_count(other) == split_count(best) { total_force(best) <= total_force(other) }
}

fn natural_choices(gaps: [Gap]) -> List<Choice> {
  gaps.map(gap => Choice { gap, is_joined: gap.is_naturally_joined() })
}

pub fn Line.natural_reading(self) -> Reading {
  Reading { choices: natural_choices(@gaps), stress: @stress }
}

pub type Length = Int where it >= 1

// Returns the least forced reading of that length. If there's none, it returns one that comes as
// near as any can.
pub fn Line.best_reading(self, length: Length) -> Reading {
  claim is_reading_of(result, self)

  // The poet's marks are obeyed, whatever length is asked for.
  claim every at, gap in @gaps {
    if gap is :marked(mark) { result.choices[at].is_joined == (mark is :join) }
  }

  // No reading is nearer to the length, so the line fits if it can.
  claim every other: Reading {
    if is_reading_of(other, self) { is_no_nearer(other.length(), result.length(), length) }
  }

  // No reading that's as long is less forced.
  claim every other: Reading {
    if is_reading_of(other, self) and other.length() == result.length() {
      total_force(result.choices) <= total_force(other.choices)
    }
  }

  // Its force can be told from how many gaps there are of each kind.
  claim least_force(@gaps[..@stress], splits_before_stress(length))
    == if result.length() == length { some(total_force(result.choices)) } else { none }

  // A license after the last stress wouldn't change the length.
  counted = choose(@gaps[..@stress], splits_for(length))
  spec chosen = counted
  best = Reading { choices: counted + natural_choices(@gaps[@stress..]), stress: @stress }
  prove best.choices[..@stress] == chosen
  prove total_force(best.choices) == total_force(chosen)
  prove every other: Reading {
    if is_reading_of(other, self) {
      is_no_better(other.choices[..@stress], chosen, splits_before_stress(length))
        and total_force(other.choices[..@stress]) <= total_force(other.choices)
    }
  }

  best
}

// Each license changes the count by one, whatever is done at the other gaps, so the best plan takes
// the mildest first. Of equal ones it takes the earliest.
fn choose(gaps: [Gap], wanted_splits: Int) -> List<Choice> {
  claim are_choices_for(result, gaps)
  claim every other: List<Choice> {
    if are_choices_for(other, gaps) { is_no_better(other, result, wanted_splits) }
  }

  claim least_force(gaps, wanted_splits)
    == if split_count(result) == wanted_splits { some(total_force(result)) } else { none }

  var choices = natural_choices(gaps)
  var count = splits(choices)
  must_join = count > wanted_splits
  for force in 1..greatest_force + 1 {
    invariant are_choices_for(choices, gaps) and count == split_count(choices)
    invariant if must_join { count >= wanted_splits } else { count <= wanted_splits }

    // All the milder licenses that go the needed way are taken, and no others.
    invariant every choice in choices { is_taken_below(choice, must_join, force) }

    for at, gap in gaps {
      invariant are_choices_for(choices, gaps) and count == split_count(choices)

      // All the milder licenses are taken, and so are those of this force that come before `at`.
      invariant every index in 0..gaps.size {
        is_taken_below(choices[index], must_join, if index < at { force + 1 } else { force })
      }

      if count == wanted_splits {
        proof mildest_first_is_best(choices, gaps, must_join, force, wanted_splits)
        proof force_by_counting(choices, gaps, must_join, force, wanted_splits)
        return choices
      }

      if gap is :free(license) and license.joins == must_join and license.force == force {
        choices[at].is_joined = must_join
        count += if must_join { -1 } else { 1 }
      }
    }
  }

  proof mildest_first_is_best(choices, gaps, must_join, greatest_force + 1, wanted_splits)
  proof force_by_counting(choices, gaps, must_join, greatest_force + 1, wanted_splits)
  choices
}
