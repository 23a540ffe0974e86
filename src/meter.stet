// Counts a line's syllables, and finds its least forced reading. A line is only the gaps between
// its vowels here: every gap that isn't joined begins a new syllable.

pub type Mark = join | split

// The ways to depart from ordinary speech. The greater a license's force, the more it strains the
// line. Those that join are only ever weighed against each other, and so are those that split.
pub table License           | joins: Bool | force: Force | title: Str {
  hiatus_before_last_stress | false       | 1            | "hiatus"
  hiatus_at_punctuation     | false       | 2            | "hiatus"
  hiatus_beside_stress      | false       | 3            | "hiatus"
  usual_diaeresis           | false       | 4            | "diaeresis"
  unstressed_hiatus         | false       | 5            | "hiatus"
  harsh_diaeresis           | false       | 6            | "diaeresis"
  unstressed_synaeresis     | true        | 1            | "synaeresis"
  stressed_synaeresis       | true        | 2            | "synaeresis"
  harsh_synaeresis          | true        | 3            | "synaeresis"
  glide_join                | true        | 4            | "forced join"
}

const greatest_force = 6

type Force = Int where 1 <= it <= greatest_force

// What lies between one vowel and the next.
pub type Gap =
  | marked(Mark)   // the poet has decided
  | wall           // the vowels can't be said together, as when a consonant is between them
  | free(License)  // the license would reverse what ordinary speech does here

pub fn Gap.is_naturally_joined(self) -> Bool {
  match self {
    :marked(mark) => mark is :join
    :wall => false
    :free(license) => not license.joins
  }
}

// `stress` is the place of the last stressed vowel, so that many gaps come before it.
pub data Line { gaps: List<Gap>, stress: Size } where stress <= gaps.size

pub data Choice { gap: Gap, is_joined: Bool }

// Returns none if the choice is what ordinary speech or the poet asks for.
pub fn Choice.license(self) -> License? {
  if @gap is :free(license) and license.joins == @is_joined { license } else { none }
}

// One way to say a line, with a choice for each of its gaps.
pub data Reading { choices: List<Choice>, stress: Size } where stress <= choices.size

fn splits(choices: [Choice]) -> Int { choices.count(choice => not choice.is_joined) }

pub fn Reading.syllables(self) -> Int { splits(@choices) + 1 }

// The length of the line as verse, which always runs to one syllable after the last stress.
pub fn Reading.length(self) -> Int { splits(@choices[..@stress]) + 2 }

fn natural_choices(gaps: [Gap]) -> List<Choice> {
  gaps.map(gap => Choice { gap, is_joined: gap.is_naturally_joined() })
}

pub fn Line.natural_reading(self) -> Reading {
  Reading { choices: natural_choices(@gaps), stress: @stress }
}

pub type Length = Int where it >= 1

// Returns the least forced reading of that length. If there's none, it returns one that comes as
// near as any can.
pub fn Line.best_reading(self, length: Length) -> Reading {
  // A license after the last stress wouldn't change the length.
  counted = choose(@gaps[..@stress], length - 2)
  Reading { choices: counted + natural_choices(@gaps[@stress..]), stress: @stress }
}

// Each license changes the count by one, whatever is done at the other gaps, so the best plan takes
// the mildest first. Of equal ones it takes the earliest.
fn choose(gaps: [Gap], wanted_splits: Int) -> List<Choice> {
  var choices = natural_choices(gaps)
  var count = splits(choices)
  must_join = count > wanted_splits
  for force in 1..greatest_force + 1 {
    for at, gap in gaps {
      if count == wanted_splits { return choices }
      if gap is :free(license) and license.joins == must_join and license.force == force {
        choices[at].is_joined = must_join
        count += if must_join { -1 } else { 1 }
      }
    }
  }

  choices
}
