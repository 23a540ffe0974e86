// Why the search finds the least forced reading: a state holds all that the rest depends on.
part of beats

// The least force with which a reading can go on to fit, from that state at the vowel `at`.
spec fn StressedLine.least_force(self, state: State, at: Int) -> Int? {
  require 0 <= at <= @walled.gaps.size
  decreases 2 * (@walled.gaps.size - at) + 1
  claim if result is some(force) {
    0 <= force <= meter.greatest_force * (@walled.gaps.size - at)
  }

  if at == @walled.gaps.size {
    return if state.fits() { 0 } else { none }
  }

  joined = @least_force_by(state, at, true) else return @least_force_by(state, at, false)
  parted = @least_force_by(state, at, false) else return joined
  min(joined, parted)
}

spec fn StressedLine.least_force_by(self, state: State, at: Int, is_joined: Bool) -> Int? {
  require 0 <= at < @walled.gaps.size
  decreases 2 * (@walled.gaps.size - at)
  claim if result is some(force) {
    0 <= force <= meter.greatest_force * (@walled.gaps.size - at)
  }

  next = try @after(state, at, is_joined)
  meter.force_of(@choice(at, is_joined)) + try @least_force(next, at + 1)
}

spec fn StressedLine.are_least_forces(self, forces: Forces, at: Int) -> Bool {
  0 <= at <= @walled.gaps.size
    and every state: State { forces[state.number()] == @least_force(state, at) }
}

spec fn StressedLine.are_best_joins(self, joins: [Bool; state_count], at: Int) -> Bool {
  0 <= at < @walled.gaps.size and every state: State {
    @least_force_by(state, at, joins[state.number()]) == @least_force(state, at)
  }
}

// They're the first choices of some reading, which may ignore a wall.
spec fn StressedLine.are_first_choices(self, choices: [Choice]) -> Bool {
  choices.size <= @walled.gaps.size and every at, choice in choices {
    meter.is_allowed(choice) and (choice.gap == @open.gaps[at] or choice.gap == @walled.gaps[at])
  }
}

spec fn StressedLine.state_after(self, choices: [Choice]) -> State? {
  require choices.size <= @walled.gaps.size

  last = choices.last() else return start
  at = choices.size - 1
  @after(try @state_after(choices[..at]), at, last.is_joined)
}

proof fn states_are_true(line: StressedLine, choices: [Choice]) {
  require line.are_first_choices(choices)

  spec syllable = meter.split_count(choices[..min(choices.size, line.walled.stress)]) + 1
  claim (line.state_after(choices) is not none)
    == (syllable <= last_syllable and dips.parts_dips_so_far(choices, line.open))
  claim if line.state_after(choices) is some(state) {
    state.syllable == syllable
      and dips.is_mouth_after(state.mouth, choices, line.open)
      and (state.beats is :enough) == line.has_beats(choices)
      and (state.beats is :on_fourth)
        == (line.is_stressed_on(choices, 4) and not line.has_beats(choices))
      and (syllable >= 8 or not line.is_stressed_on(choices, 8))
  }

  if choices.size > 0 {
    spec before = choices[..choices.size - 1]
    states_are_true(line, before)
    if line.state_after(before) is some(state) {
      dips.follow_mouth(line.open, state.mouth, choices)
    }
  }
}

proof fn no_less_forced(line: StressedLine, choices: [Choice]) {
  require line.are_first_choices(choices)
  claim if line.state_after(choices) is some(state)
      and line.least_force(state, choices.size) is some(rest) {
    line.least_force(start, 0) is some(least) and least <= meter.total_force(choices) + rest
  }

  if choices.size > 0 { no_less_forced(line, choices[..choices.size - 1]) }
}
