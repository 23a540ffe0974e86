// Why the best reading's force can be told by counting the gaps of each kind.
part of meter

pub spec fn natural_splits(gaps: [Gap]) -> Int { gaps.count(gap => not gap.is_naturally_joined()) }

pub spec fn offered(gaps: [Gap], joins: Bool, force: Int) -> Int {
  gaps.count(gap => gap is :free(license) and license.joins == joins and license.force == force)
}

// The total force of the `needed` mildest licenses, leaving out those that are milder than `force`.
pub spec fn mildest_from(force: Int, gaps: [Gap], joins: Bool, needed: Int) -> Int? {
  decreases greatest_force + 1 - force

  if force > greatest_force {
    return if needed == 0 { 0 } else { none }
  }

  taken = min(needed, offered(gaps, joins, force))
  taken * force + try mildest_from(force + 1, gaps, joins, needed - taken)
}

pub spec fn least_force(gaps: [Gap], wanted_splits: Int) -> Int? {
  extra = natural_splits(gaps) - wanted_splits
  mildest_from(1, gaps, extra > 0, extra.abs())
}

spec fn count_from(force: Int, choices: [Choice]) -> Int {
  choices.count(choice => force_of(choice) >= force)
}

spec fn total_from(force: Int, choices: [Choice]) -> Int {
  choices.sum(choice => if force_of(choice) >= force { force_of(choice) } else { 0 })
}

spec fn are_mildest(choices: [Choice], gaps: [Gap], joins: Bool, limit: Int) -> Bool {
  are_choices_for(choices, gaps)
    and every choice in choices { is_taken_up_to(choice, joins, limit) }
}

proof fn count_one_force(choices: [Choice], gaps: [Gap], joins: Bool, limit: Int, force: Int) {
  require are_mildest(choices, gaps, joins, limit) and 1 <= force <= greatest_force

  spec taken = count_from(force, choices) - count_from(force + 1, choices)
  claim total_from(force, choices) == taken * force + total_from(force + 1, choices)
  claim 0 <= taken <= offered(gaps, joins, force)
  claim if force < limit {
    taken == offered(gaps, joins, force)
  } else {
    count_from(force + 1, choices) == 0
  }

  if gaps.size > 0 {
    count_one_force(choices[..gaps.size - 1], gaps[..gaps.size - 1], joins, limit, force)
  }
}

// `short` more licenses are needed than were taken, so there were no more to take.
proof fn count_each_force(
  choices: [Choice],
  gaps: [Gap],
  joins: Bool,
  limit: Int,
  force: Int,
  short: Int,
) {
  require are_mildest(choices, gaps, joins, limit) and 1 <= force <= greatest_force + 1
  require short == 0 or short > 0 and limit > greatest_force
  decreases greatest_force + 1 - force
  claim mildest_from(force, gaps, joins, count_from(force, choices) + short)
    == if short == 0 { some(total_from(force, choices)) } else { none }

  if force <= greatest_force {
    count_one_force(choices, gaps, joins, limit, force)
    count_each_force(choices, gaps, joins, limit, force + 1, short)
  }
}

proof fn count_splits(choices: [Choice], gaps: [Gap], joins: Bool, limit: Int) {
  require are_mildest(choices, gaps, joins, limit)
  claim split_count(choices)
    == natural_splits(gaps) + if joins { -count_from(1, choices) } else { count_from(1, choices) }
  claim total_force(choices) == total_from(1, choices)

  if gaps.size > 0 {
    count_splits(choices[..gaps.size - 1], gaps[..gaps.size - 1], joins, limit)
  }
}

proof fn force_by_counting(choices: [Choice], gaps: [Gap], joins: Bool, limit: Int, wanted: Int) {
  require are_mildest(choices, gaps, joins, limit) and joins == (natural_splits(gaps) > wanted)

  spec short = if joins { split_count(choices) - wanted } else { wanted - split_count(choices) }

  require short == 0 or short > 0 and limit > greatest_force

  claim least_force(gaps, wanted) == if short == 0 { some(total_force(choices)) } else { none }

  count_splits(choices, gaps, joins, limit)
  count_each_force(choices, gaps, joins, limit, 1, short)
}
