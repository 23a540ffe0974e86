// Finds the least forced way to say a line of eleven with a stress on 6, or on both 4 and 8.
//
// A license moves every later stress, so the mildest may not be the one to take, and a dip may have
// to part away from its wall. The search works back from the line's end, and finds the best choice
// at each gap for every state that a reading could be in there.
part proofs/beats

import ./dips { Mouth, OpenLine }
import ./meter { Choice, Reading }
import ./stresses
import ./verse { Verse }

pub const length = 11

// A line's gaps, with and without their walls, and all its stresses.
pub type StressedLine {
  pub readonly open: OpenLine,
  pub readonly walled: meter.Line,
  pub readonly is_stressed: List<Bool>,  // for each vowel
} where is_stressed.size == open.openness.size == walled.gaps.size + 1
  claim dips.only_adds_walls(@walled, @open)

pub fn StressedLine.new(verse: Verse) -> StressedLine {
  proved require verse.is_consistent()
  claim result.open == verse.open and result.walled == verse.walled

  StressedLine {
    open: verse.open,
    walled: verse.walled,
    is_stressed: stresses.in_line(verse.spelled),
  }
}

// Does that syllable hold a stressed vowel? `choices` may be just a reading's first ones.
spec fn StressedLine.is_stressed_on(self, choices: [Choice], syllable: Int) -> Bool {
  any vowel in 0..min(choices.size, @walled.stress) + 1 {
    @is_stressed[vowel] and meter.split_count(choices[..vowel]) + 1 == syllable
  }
}

spec fn StressedLine.has_beats(self, choices: [Choice]) -> Bool {
  @is_stressed_on(choices, 6) or @is_stressed_on(choices, 4) and @is_stressed_on(choices, 8)
}

// The reading obeys the marks, parts each dip wherever it likes, and has the length and the beats.
pub spec fn StressedLine.is_fitted_by(self, reading: Reading) -> Bool {
  dips.is_way_to_say(reading, @open, @walled)
    and reading.length() == 11
    and @has_beats(reading.choices)
}

// The numbers of the syllables that hold a stressed vowel.
pub fn StressedLine.stressed_syllables(self, reading: Reading) -> List<Int> {
  require reading.choices.size == @walled.gaps.size

  var found = List<Int>(), syllable = 1
  for vowel, is_stressed in @is_stressed {
    if vowel > 0 and not reading.choices[vowel - 1].is_joined { syllable += 1 }
    if is_stressed and found.last() != some(syllable) { found.push(syllable) }
  }

  found
}

// The beats that a reading has had so far.
type Beats = lacking | on_fourth | enough

table after_stress(beats: Beats, syllable: Int) -> Beats {
  _          | 6 => :enough
  :lacking   | 4 => :on_fourth
  :on_fourth | 8 => :enough
  _          | _ => beats
}

const last_syllable = length - 1
type Syllable = Int where 1 <= it <= last_syllable

// All that the rest of a reading depends on, once it has come to some vowel.
data State { syllable: Syllable, beats: Beats, mouth: Mouth }

const start = State { syllable: 1, beats: :lacking, mouth: :open }

// The search keeps an array with a place for each state. A state's number has its syllable, its
// beats and its mouth for digits.
const beats_count = Beats.all.size
const mouth_count = Mouth.all.size
const state_count = last_syllable * beats_count * mouth_count

fn State.number(self) -> Int {
  ((@syllable - 1) * beats_count + Int(@beats)) * mouth_count + Int(@mouth)
}

fn numbered(number: Int) -> State {
  require 0 <= number < state_count
  claim result.number() == number
  claim every state: State {
    if state.number() == number { result == state }
  }

  State {
    syllable: number / (mouth_count * beats_count) + 1,
    beats: Beats.all[number / mouth_count % beats_count],
    mouth: Mouth.all[number % mouth_count],
  }
}

fn State.fits(self) -> Bool { @syllable == last_syllable and @beats is :enough }

// A reading may join across a dip's wall, but parting there needs no license.
fn StressedLine.choice(self, at: Size, is_joined: Bool) -> Choice {
  require at < @walled.gaps.size

  Choice { gap: if is_joined { @open.gaps[at] } else { @walled.gaps[at] }, is_joined }
}

// The state at the vowel after the gap. Returns none if the choice isn't allowed, or makes the line
// too long.
fn StressedLine.after(self, state: State, at: Size, is_joined: Bool) -> State? {
  require at < @walled.gaps.size

  gap = @open.gaps[at]
  if gap is not :free(_) and is_joined != gap.is_naturally_joined() { return none }
  mouth = try @open.mouth_after(state.mouth, at, is_joined)

  // The count stops at the last stress.
  if at >= @walled.stress { return State { ..state, mouth } }
  syllable = try Syllable.of(state.syllable + Int(not is_joined))
  beats = if @is_stressed[at + 1] { after_stress(state.beats, syllable) } else { state.beats }
  State { syllable, beats, mouth }
}

// For each state at some vowel, the least force with which the rest of the line can fit.
type Forces = [Int?; state_count]

fn StressedLine.force_by(self, state: State, at: Size, is_joined: Bool, later: Forces) -> Int? {
  require at < @walled.gaps.size
  proved require @are_least_forces(later, at + 1)
  claim result == @least_force_by(state, at, is_joined)

  next = try @after(state, at, is_joined)
  @choice(at, is_joined).force() + try later[next.number()]
}

// Of equals, the one that takes a license here wins. At a wall, neither may, and then it parts.
fn is_join_better(gap: meter.Gap, if_joined: Int?, if_parted: Int?) -> Bool {
  joined = if_joined else return false
  parted = if_parted else return true
  joined < parted or joined == parted and gap is :free(license) and license.joins
}

// For each gap and state, whether it's best to join. Returns none if no reading fits.
fn StressedLine.plan(self) -> List<[Bool; state_count]>? {
  claim (result is none) == (@least_force(start, 0) is none)
  claim if result is some(found) {
    found.size == @walled.gaps.size and every at, row in found { @are_best_joins(row, at) }
  }

  var joins = List.filled(@walled.gaps.size, [false; state_count])
  var forces: Forces = [none; state_count]
  for number in 0..state_count {
    if numbered(number).fits() { forces[number] = 0 }
  }

  for at in reverse 0..joins.size {
    // `forces` is right for the vowel that the search has come back to.
    invariant joins.size == @walled.gaps.size and @are_least_forces(forces, at)
    invariant every done in at..joins.size { @are_best_joins(joins[done], done) }

    later = forces
    var row = [false; state_count]
    for number in 0..state_count {
      invariant every state: State {
        if state.number() < number {
          forces[state.number()] == @least_force(state, at)
            and @least_force_by(state, at, row[state.number()]) == @least_force(state, at)
        }
      }

      if_joined = @force_by(numbered(number), at, true, later)
      if_parted = @force_by(numbered(number), at, false, later)
      row[number] = is_join_better(@open.gaps[at], if_joined, if_parted)
      forces[number] = if row[number] { if_joined } else { if_parted }
    }

    joins[at] = row
  }

  if forces[start.number()] is none { none } else { joins }
}

// Returns the least forced reading that has both the length and the beats, if there is one.
pub fn StressedLine.best_reading(self) -> Reading? {
  claim if result is some(best) { @is_fitted_by(best) }
  claim every other: Reading {
    if @is_fitted_by(other) {
      result is some(best) and meter.total_force(best.choices) <= meter.total_force(other.choices)
    }
  }

  prove every other: Reading {
    if @is_fitted_by(other) {
      @least_force(start, 0) is some(least) and least <= meter.total_force(other.choices)
    }
  } by {
    states_are_true(self, other.choices)
    no_less_forced(self, other.choices)
  }

  joins = try @plan()
  var choices = List<Choice>(), state = start
  for at in 0..@walled.gaps.size {
    invariant choices.size == at
      and @are_first_choices(choices)
      and @state_after(choices) == some(state)
    invariant @least_force(state, at) is some(rest)
      and @least_force(start, 0) == some(meter.total_force(choices) + rest)

    is_joined = joins[at][state.number()]
    choices.push(@choice(at, is_joined))

    // The panic can't be reached.
    prove @after(state, at, is_joined) is not none
    state = @after(state, at, is_joined) else panic("the plan only makes choices that are allowed")
  }

  proof states_are_true(self, choices)
  Reading { choices, stress: @open.stress }
}
