// Chooses where to cut a long line, and reads each half as a line of its own.
import ./dips { OpenLine }
import ./meter { Choice, Gap, Length, Line, Reading }

// The lengths that the halves should have.
pub data Halves { first: Length, second: Length }

pub Halves is Shown {
  fn text(self) -> Text { "{@first}+{@second}" }
}

// A place where a line may be cut.
pub data Cut {
  at: Size,           // the gap between the halves
  is_weak: Bool,      // it needs a license
  stress: Size,       // the first half's last stressed vowel
  ending: List<Gap>,  // the first half's last gaps, as they are when no word follows them
} where 0 <= at - ending.size <= stress <= at

// How many gaps the first half shares with the whole line, before its own ending.
fn Cut.shared_gaps(self) -> Size { @at - @ending.size }

fn Cut.choice(self) -> Choice {
  Choice { gap: if @is_weak { :free(:weak_cut) } else { :wall }, is_joined: false }
}

pub fn first_half(open: OpenLine, cut: Cut) -> OpenLine {
  require cut.at < open.line.stress

  line = Line { gaps: open.line.gaps[..cut.shared_gaps()] + cut.ending, stress: cut.stress }
  OpenLine { line, openness: open.openness[..cut.at + 1] }
}

pub fn second_half(open: OpenLine, cut: Cut) -> OpenLine {
  require cut.at < open.line.stress

  start = cut.at + 1
  line = Line { gaps: open.line.gaps[start..], stress: open.line.stress - start }
  OpenLine { line, openness: open.openness[start..] }
}

// One way to say a line in halves.
pub data Division { cut: Cut, first: Reading, second: Reading }

// The whole line's reading, with the cut among its choices.
pub fn Division.reading(self) -> Reading {
  choices = @first.choices + [@cut.choice()] + @second.choices
  Reading { choices, stress: @first.choices.size + 1 + @second.stress }
}

fn divide(open: OpenLine, cut: Cut, wanted: Halves) -> Division {
  first = first_half(open, cut).walled().best_reading(wanted.first)
  second = second_half(open, cut).walled().best_reading(wanted.second)
  Division { cut, first, second }
}

// Returns the least forced division that has those halves, at the earliest of equal cuts.
pub fn best_division(open: OpenLine, cuts: [Cut], wanted: Halves) -> Division? {
  var best: Division? = none, least = 0
  for cut in cuts {
    division = divide(open, cut, wanted)
    if division.first.length() != wanted.first or division.second.length() != wanted.second {
      continue
    }

    force = division.reading().choices.sum(choice => choice.license()?.force else 0)
    if best is none or force < least {
      best = division
      least = force
    }
  }

  best
}

// What the halves count at a cut, without licenses.
pub data Counts { cut: Cut, first: Int, second: Int }

fn Counts.miss(self, wanted: Halves) -> i128 {
  (i128(@first) - wanted.first).abs() + (i128(@second) - wanted.second).abs()
}

// Returns the counts that miss by least in total, at the earliest of equal cuts.
pub fn nearest_counts(open: OpenLine, cuts: [Cut], wanted: Halves) -> Counts? {
  all_counts = cuts.map(cut => Counts {
    cut,
    first: first_half(open, cut).walled().natural_reading().length(),
    second: second_half(open, cut).walled().natural_reading().length(),
  })

  all_counts.min_by(counts => counts.miss(wanted))
}
