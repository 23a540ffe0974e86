// Why taking the mildest licenses first gives the best reading.
part of meter

// The choice takes its license just if that goes the needed way and its force is below the limit.
spec fn is_taken_below(choice: Choice, must_join: Bool, limit: Int) -> Bool {
  if choice.gap is :free(license) {
    (choice.is_joined == license.joins) == (license.joins == must_join and license.force < limit)
  }
}

// A license whose force is exactly `force` may have been taken or not.
spec fn is_taken_up_to(choice: Choice, must_join: Bool, force: Int) -> Bool {
  is_taken_below(choice, must_join, force) or is_taken_below(choice, must_join, force + 1)
}

// Suppose that each step the needed way earned `force`. Then every one of these choices is the
// cheapest for its own gap, so together they're the cheapest of all.
proof fn cheapest_at_price(best: [Choice], other: [Choice], must_join: Bool, force: Int) {
  require force >= 0 and best.size == other.size
  require every at in 0..best.size {
    best[at].gap == other[at].gap
      and is_allowed(best[at])
      and is_allowed(other[at])
      and is_taken_up_to(best[at], must_join, force)
  }

  spec extra = split_count(other) - split_count(best)
  claim total_force(other) - total_force(best) >= force * if must_join { -extra } else { extra }
  claim if force > greatest_force {
    if must_join { extra >= 0 } else { extra <= 0 }
  }

  if best.size > 0 {
    cheapest_at_price(best[..best.size - 1], other[..best.size - 1], must_join, force)
  }
}

proof fn mildest_first_is_best(
  best: [Choice],
  gaps: [Gap],
  must_join: Bool,
  force: Int,
  wanted: Int,
) {
  require force >= 0 and are_choices_for(best, gaps)
  require every choice in best { is_taken_up_to(choice, must_join, force) }
  require if must_join { split_count(best) >= wanted } else { split_count(best) <= wanted }
  require split_count(best) == wanted or force > greatest_force

  claim every other: List<Choice> {
    if are_choices_for(other, gaps) { is_no_better(other, best, wanted) }
  } by {
    cheapest_at_price(best, other, must_join, force)
  }
}
