// Finds the least forced way to say a line of eleven with a stress on 6, or on both 4 and 8.
//
// A license moves every later stress, so the mildest may not be the one to take, and a dip may have
// to part away from its wall. The search works back from the line's end, and finds the best choice
// at each gap for every state that a reading could be in there.
import ./dips { Mouth, OpenLine }
import ./meter { Choice, Reading }
import ./stresses
import ./verse { Verse }

pub const length = 11

pub data Line {
  open: OpenLine,
  walled: meter.Line,
  is_stressed: List<Bool>,  // for each vowel
} where is_stressed.size == open.openness.size == walled.gaps.size + 1

pub fn Line.new(verse: Verse) -> Line {
  Line { open: verse.open, walled: verse.line, is_stressed: stresses.in_line(verse.spelled) }
}

// The numbers of the syllables that hold a stressed vowel.
pub fn Line.stressed_syllables(self, reading: Reading) -> List<Int> {
  require reading.choices.size == @walled.gaps.size

  var found = List<Int>(), syllable = 1
  for vowel, is_stressed in @is_stressed {
    if vowel > 0 and not reading.choices[vowel - 1].is_joined { syllable += 1 }
    if is_stressed and found.last() != some(syllable) { found.push(syllable) }
  }

  found
}

// The beats that a reading has had so far.
type Beats = lacking | on_fourth | enough

table after_stress(beats: Beats, syllable: Int) -> Beats {
  _          | 6 => :enough
  :lacking   | 4 => :on_fourth
  :on_fourth | 8 => :enough
  _          | _ => beats
}

// The count stops at the last stress.
const last_syllable = length - 1
type Syllable = Int where 1 <= it <= last_syllable

// All that the rest of a reading depends on, once it has come to some vowel.
data State { syllable: Syllable, beats: Beats, mouth: Mouth }

const start = State { syllable: 1, beats: :lacking, mouth: :open }
const state_count = last_syllable * 3 * 3

fn State.number(self) -> Int { (@syllable - 1) * 9 + Int(@beats) * 3 + Int(@mouth) }

fn numbered(number: Int) -> State {
  require 0 <= number < state_count

  State { syllable: number / 9 + 1, beats: Beats.all[number / 3 % 3], mouth: Mouth.all[number % 3] }
}

fn State.fits(self) -> Bool { @syllable == last_syllable and @beats is :enough }

// A reading may join across a dip's wall, but parting there needs no license.
fn Line.choice(self, at: Size, is_joined: Bool) -> Choice {
  require at < @walled.gaps.size

  Choice { gap: if is_joined { @open.line.gaps[at] } else { @walled.gaps[at] }, is_joined }
}

// The state at the vowel after the gap. Returns none if the choice isn't allowed, or makes the line
// too long.
fn Line.after(self, state: State, at: Size, is_joined: Bool) -> State? {
  require at < @walled.gaps.size

  gap = @open.line.gaps[at]
  if gap is not :free(_) and is_joined != gap.is_naturally_joined() { return none }
  syllable = try Syllable.of(state.syllable + Int(not is_joined and at < @open.line.stress))
  beats = if @is_stressed[at + 1] { after_stress(state.beats, syllable) } else { state.beats }
  State { syllable, beats, mouth: try @open.mouth_after(state.mouth, at, is_joined) }
}

// For each state at some vowel, the least force with which the rest of the line can fit.
type Forces = [Int?; state_count]

fn Line.force_by(self, state: State, at: Size, is_joined: Bool, later: Forces) -> Int? {
  require at < @walled.gaps.size

  next = try @after(state, at, is_joined)
  @choice(at, is_joined).force() + try later[next.number()]
}

// Of equals, the one that takes a license here wins. At a wall, neither may, and then it parts.
fn is_join_better(gap: meter.Gap, if_joined: Int?, if_parted: Int?) -> Bool {
  joined = if_joined else return false
  parted = if_parted else return true
  joined < parted or joined == parted and gap is :free(license) and license.joins
}

// For each gap and state, whether it's best to join. Returns none if no reading fits.
fn Line.plan(self) -> List<[Bool; state_count]>? {
  var joins = List.filled(@walled.gaps.size, [false; state_count])
  var forces: Forces = [none; state_count]
  for number in 0..state_count {
    if numbered(number).fits() { forces[number] = 0 }
  }

  for at in reverse 0..joins.size {
    later = forces
    for number in 0..state_count {
      if_joined = @force_by(numbered(number), at, true, later)
      if_parted = @force_by(numbered(number), at, false, later)
      joins[at][number] = is_join_better(@open.line.gaps[at], if_joined, if_parted)
      forces[number] = if joins[at][number] { if_joined } else { if_parted }
    }
  }

  if forces[start.number()] is none { none } else { joins }
}

// Returns the least forced reading that has both the length and the beats, if there is one.
pub fn Line.best_reading(self) -> Reading? {
  joins = try @plan()
  var choices = List<Choice>(), state = start
  for at in 0..@walled.gaps.size {
    is_joined = joins[at][state.number()]
    choices.push(@choice(at, is_joined))
    state = @after(state, at, is_joined) else panic("the plan only makes choices that are allowed")
  }

  Reading { choices, stress: @open.line.stress }
}
