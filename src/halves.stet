// Chooses where to cut a long line, and reads each half as a line of its own.
part proofs/halves

import ./dips { Dip, OpenLine }
import ./meter { Choice, Gap, Length, Reading }
import ./tally { Tally, Totals }

// The lengths that the halves should have.
pub data Halves { first: Length, second: Length }

pub Halves is Shown {
  fn text(self) -> Text { "{@first}+{@second}" }
}

// A place where a line may be cut.
pub data Cut {
  word: Size,         // the second half's first word
  at: Size,           // the gap between the halves
  is_weak: Bool,      // it needs a license
  stress: Size,       // the first half's last stressed vowel
  ending: List<Gap>,  // the first half's last gaps, as they are when no word follows them
} where 0 <= at - ending.size <= stress <= at

// Each cut is inside the line, they're in order, and their endings change nothing but licenses.
pub spec fn are_cuts_of(cuts: [Cut], open: OpenLine) -> Bool {
  every index, cut in cuts {
    is_cut_of(cut, open) and every earlier in 0..index { cuts[earlier].at < cut.at }
  }
}

pub spec fn is_cut_of(cut: Cut, open: OpenLine) -> Bool {
  cut.at < open.stress and every index, gap in cut.ending {
    in_line = open.gaps[cut.at - cut.ending.size + index]
    gap == in_line or gap is :free(_) and in_line is :free(_)
  }
}

// How many gaps the first half shares with the whole line, before its own ending.
fn Cut.shared_gaps(self) -> Size { @at - @ending.size }

fn Cut.choice(self) -> Choice {
  Choice { gap: if @is_weak { :free(:weak_cut) } else { :wall }, is_joined: false }
}

// It leaves out the vowels before `from`.
pub fn first_half(open: OpenLine, cut: Cut, from: Size = 0) -> OpenLine {
  require cut.at < open.stress and from <= cut.shared_gaps()

  gaps = open.gaps[from..cut.shared_gaps()] + cut.ending
  OpenLine { gaps, stress: cut.stress - from, openness: open.openness[from..cut.at + 1] }
}

pub fn second_half(open: OpenLine, cut: Cut) -> OpenLine {
  require cut.at < open.stress

  start = cut.at + 1
  OpenLine {
    gaps: open.gaps[start..],
    stress: open.stress - start,
    openness: open.openness[start..],
  }
}

// One way to say a line in halves.
pub data Division { cut: Cut, first: Reading, second: Reading }

// Each half obeys its marks, parts its dips wherever it likes, and has its length.
pub spec fn Division.fits(self, open: OpenLine, wanted: Halves) -> Bool {
  @cut.at < open.stress
    and is_way_to_count(@first, first_half(open, @cut), wanted.first)
    and is_way_to_count(@second, second_half(open, @cut), wanted.second)
}

spec fn is_way_to_count(reading: Reading, half: OpenLine, length: Int) -> Bool {
  dips.is_way_to_say(reading, half, half.walled()) and reading.length() == length
}

spec fn Division.force(self) -> Int {
  meter.total_force(@first.choices)
    + (if @cut.is_weak { 8 } else { 0 })
    + meter.total_force(@second.choices)
}

// It's less forced, or else just as forced and cut no later.
pub spec fn Division.is_as_good_as(self, other: Division) -> Bool {
  @force() < other.force() or @force() == other.force() and @cut.at <= other.cut.at
}

// The whole line's reading, with the cut among its choices.
pub fn Division.reading(self) -> Reading {
  claim result.choices == @first.choices + [@cut.choice()] + @second.choices
  claim meter.total_force(result.choices) == @force()

  choices = @first.choices + [@cut.choice()] + @second.choices
  Reading { choices, stress: @first.choices.size + 1 + @second.stress }
}

fn divide(open: OpenLine, cut: Cut, wanted: Halves) -> Division {
  require cut.at < open.stress
  claim result.cut == cut
  claim every other: Division {
    if other.cut == cut and other.fits(open, wanted) {
      result.fits(open, wanted) and result.force() <= other.force()
    }
  }

  first = first_half(open, cut).walled().best_reading(wanted.first)
  second = second_half(open, cut).walled().best_reading(wanted.second)
  Division { cut, first, second }
}

// What's needed to weigh the halves at any cut without reading them, which for every cut would take
// time in the square of the line's length. A half has the line's own walls, except near the cut.
data Survey { open: Totals, walled: Totals, dip_of_vowel: List<Dip?> }

fn Survey.new(open: OpenLine) -> Survey {
  claim result.is_of(open)

  Survey {
    open: Totals(open.gaps),
    walled: Totals(open.walled().gaps),
    dip_of_vowel: open.dip_of_each_vowel(),
  }
}

// The ending is walled anew, along with a dip that runs into it. If the cut breaks that dip, it
// has no wall.
fn Survey.first_tally(self, open: OpenLine, cut: Cut) -> Tally {
  proved require @is_of(open) and cut.at < open.stress
  claim are_counted_gaps(result.gaps, first_half(open, cut))

  shared = cut.shared_gaps()
  dip = @dip_of_vowel[shared]
  walled_until = dip?.fall else shared
  anew_from = if dip is some(whole) and whole.rise < cut.at { whole.fall } else { shared }

  var tally = Tally()
  tally.add_between(@walled, 0, walled_until)
  tally.add_between(@open, walled_until, anew_from)
  end = first_half(open, cut, from: anew_from).walled()
  spec before = tally.gaps
  for at, gap in end.gaps[..end.stress] {
    invariant tally.gaps == before + end.gaps[..at]

    tally.add(gap)
  }

  proof walls_of_first_half(open, cut, dip, walled_until, anew_from)
  tally
}

// A dip that the cut breaks has no wall.
fn Survey.second_tally(self, open: OpenLine, cut: Cut) -> Tally {
  proved require @is_of(open) and cut.at < open.stress
  claim are_counted_gaps(result.gaps, second_half(open, cut))

  start = cut.at + 1
  stress = open.stress
  walled_from = if @dip_of_vowel[start] is some(dip) { min(dip.rise + 1, stress) } else { start }

  var tally = Tally()
  tally.add_between(@open, start, walled_from)
  tally.add_between(@walled, walled_from, stress)
  proof walls_of_second_half(open, cut, @dip_of_vowel[start], walled_from)
  tally
}

// Returns none if the line can't have those halves at that cut.
fn Survey.least_force(self, open: OpenLine, cut: Cut, wanted: Halves) -> Int? {
  proved require @is_of(open) and cut.at < open.stress

  spec best = divide(open, cut, wanted)
  claim result == if best.fits(open, wanted) { some(best.force()) } else { none }

  proof weigh_half(first_half(open, cut), wanted.first)
  proof weigh_half(second_half(open, cut), wanted.second)
  second = try @second_tally(open, cut).least_force(wanted.second)
  first = try @first_tally(open, cut).least_force(wanted.first)
  first + second + cut.choice().force()
}

// Returns the least forced division that has those halves, at the earliest of equal cuts.
pub fn best_division(open: OpenLine, cuts: [Cut], wanted: Halves) -> Division? {
  proved require are_cuts_of(cuts, open)
  claim if result is some(found) { cuts.has(found.cut) and found.fits(open, wanted) }
  claim every other: Division {
    if cuts.has(other.cut) and other.fits(open, wanted) {
      result is some(found) and found.is_as_good_as(other)
    }
  }

  survey = Survey(open)
  var best: Size? = none, least = 0
  for index, cut in cuts {
    invariant if best is some(place) {
      place < index
        and divide(open, cuts[place], wanted).fits(open, wanted)
        and divide(open, cuts[place], wanted).force() == least
    }

    invariant every other: Division {
      if cuts[..index].has(other.cut) and other.fits(open, wanted) {
        best is some(place)
          and (least < other.force() or least == other.force() and cuts[place].at <= other.cut.at)
      }
    }

    force = survey.least_force(open, cut, wanted) else continue
    if best is none or force < least {
      best = index
      least = force
    }
  }

  divide(open, cuts[try best], wanted)
}

// What the halves count at a cut, without licenses.
pub data Counts { cut: Cut, first: Int, second: Int }

fn Counts.miss(self, wanted: Halves) -> i128 {
  (i128(@first) - wanted.first).abs() + (i128(@second) - wanted.second).abs()
}

// Returns the counts that miss by least in total, at the earliest of equal cuts.
pub fn nearest_counts(open: OpenLine, cuts: [Cut], wanted: Halves) -> Counts? {
  proved require are_cuts_of(cuts, open)
  claim (result is none) == cuts.is_empty()
  claim if result is some(counts) { cuts.has(counts.cut) }

  survey = Survey(open)
  all_counts = cuts.map(cut => Counts {
    cut,
    first: survey.first_tally(open, cut).natural_length(),
    second: survey.second_tally(open, cut).natural_length(),
  })

  all_counts.min_by(counts => counts.miss(wanted))
}
