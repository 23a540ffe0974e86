// Chooses where to cut a long line, and reads each half as a line of its own.
import ./dips { Dip, OpenLine }
import ./meter { Choice, Gap, Length, Line, Reading }
import ./tally { Tally, Totals }

// The lengths that the halves should have.
pub data Halves { first: Length, second: Length }

pub Halves is Shown {
  fn text(self) -> Text { "{@first}+{@second}" }
}

// A place where a line may be cut.
pub data Cut {
  at: Size,           // the gap between the halves
  is_weak: Bool,      // it needs a license
  stress: Size,       // the first half's last stressed vowel
  ending: List<Gap>,  // the first half's last gaps, as they are when no word follows them
} where 0 <= at - ending.size <= stress <= at

// How many gaps the first half shares with the whole line, before its own ending.
fn Cut.shared_gaps(self) -> Size { @at - @ending.size }

fn Cut.choice(self) -> Choice {
  Choice { gap: if @is_weak { :free(:weak_cut) } else { :wall }, is_joined: false }
}

// It leaves out the vowels before `from`.
pub fn first_half(open: OpenLine, cut: Cut, from: Size = 0) -> OpenLine {
  require cut.at < open.line.stress and from <= cut.shared_gaps()

  gaps = open.line.gaps[from..cut.shared_gaps()] + cut.ending
  OpenLine {
    line: Line { gaps, stress: cut.stress - from },
    openness: open.openness[from..cut.at + 1],
  }
}

pub fn second_half(open: OpenLine, cut: Cut) -> OpenLine {
  require cut.at < open.line.stress

  start = cut.at + 1
  line = Line { gaps: open.line.gaps[start..], stress: open.line.stress - start }
  OpenLine { line, openness: open.openness[start..] }
}

// One way to say a line in halves.
pub data Division { cut: Cut, first: Reading, second: Reading }

// The whole line's reading, with the cut among its choices.
pub fn Division.reading(self) -> Reading {
  choices = @first.choices + [@cut.choice()] + @second.choices
  Reading { choices, stress: @first.choices.size + 1 + @second.stress }
}

// What's needed to weigh the halves at any cut without reading them, which for every cut would take
// time in the square of the line's length. A half has the line's own walls, except near the cut.
data Survey { open: Totals, walled: Totals, dip_of_vowel: List<Dip?> }

fn Survey.new(open: OpenLine) -> Survey {
  Survey {
    open: Totals(open.line.gaps),
    walled: Totals(open.walled().gaps),
    dip_of_vowel: open.dip_of_each_vowel(),
  }
}

// The ending is walled anew, along with a dip that runs into it. If the cut breaks that dip, it
// has no wall.
fn Survey.first_tally(self, open: OpenLine, cut: Cut) -> Tally {
  shared = cut.shared_gaps()
  dip = @dip_of_vowel[shared]
  walled_until = dip?.fall else shared
  anew_from = if dip is some(whole) and whole.rise < cut.at { whole.fall } else { shared }

  var tally = Tally()
  tally.add_between(@walled, 0, walled_until)
  tally.add_between(@open, walled_until, anew_from)
  end = first_half(open, cut, from: anew_from).walled()
  for gap in end.gaps[..end.stress] { tally.add(gap) }
  tally
}

// A dip that the cut breaks has no wall.
fn Survey.second_tally(self, open: OpenLine, cut: Cut) -> Tally {
  start = cut.at + 1
  stress = open.line.stress
  walled_from = if @dip_of_vowel[start] is some(dip) { min(dip.rise + 1, stress) } else { start }

  var tally = Tally()
  tally.add_between(@open, start, walled_from)
  tally.add_between(@walled, walled_from, stress)
  tally
}

// Returns none if the line can't have those halves at that cut.
fn Survey.least_force(self, open: OpenLine, cut: Cut, wanted: Halves) -> Int? {
  second = try @second_tally(open, cut).least_force(wanted.second)
  first = try @first_tally(open, cut).least_force(wanted.first)
  first + second + cut.choice().force()
}

// Returns the least forced division that has those halves, at the earliest of equal cuts.
pub fn best_division(open: OpenLine, cuts: [Cut], wanted: Halves) -> Division? {
  survey = Survey(open)
  var best: Size? = none, least = 0
  for index, cut in cuts {
    force = survey.least_force(open, cut, wanted) else continue
    if best is none or force < least {
      best = index
      least = force
    }
  }

  cut = cuts[try best]
  first = first_half(open, cut).walled().best_reading(wanted.first)
  second = second_half(open, cut).walled().best_reading(wanted.second)
  Division { cut, first, second }
}

// What the halves count at a cut, without licenses.
pub data Counts { cut: Cut, first: Int, second: Int }

fn Counts.miss(self, wanted: Halves) -> i128 {
  (i128(@first) - wanted.first).abs() + (i128(@second) - wanted.second).abs()
}

// Returns the counts that miss by least in total, at the earliest of equal cuts.
pub fn nearest_counts(open: OpenLine, cuts: [Cut], wanted: Halves) -> Counts? {
  survey = Survey(open)
  all_counts = cuts.map(cut => Counts {
    cut,
    first: survey.first_tally(open, cut).natural_length(),
    second: survey.second_tally(open, cut).natural_length(),
  })

  all_counts.min_by(counts => counts.miss(wanted))
}
