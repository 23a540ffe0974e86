// A line's length and least force depend only on how many gaps of each kind come before its last
// stress. So with running totals, any part of a line can be weighed without reading it again.
import ./meter { Gap, Length, greatest_force }

pub type Tally {
  pub readonly splits: Size,                  // the gaps that are naturally apart
  pub readonly licenses: [Size; slot_count],  // how many are on offer, by direction and force
  pub readonly gaps: ProofOnly<List<Gap>>,    // those that were counted
}
  claim @gaps.size <= Size.max_items() and @splits == meter.natural_splits(@gaps)
  claim every slot, count in @licenses { count == offered_in(slot, @gaps) }

const slot_count = 2 * greatest_force

fn slot_for(joins: Bool, force: Int) -> Int {
  require 1 <= force <= greatest_force

  force - 1 + if joins { greatest_force } else { 0 }
}

spec fn offered_in(slot: Int, gaps: [Gap]) -> Int {
  meter.offered(gaps, slot >= greatest_force, slot % greatest_force + 1)
}

pub fn Tally.new() -> Tally {
  claim result.gaps.is_empty()

  Tally { splits: 0, licenses: [0; slot_count], gaps: proof_only([]) }
}

pub fn Tally.add(edit self, gap: Gap) {
  proved require @gaps.size < Size.max_items()
  claim @gaps == old @gaps + [gap]

  if not gap.is_naturally_joined() { @splits += 1 }
  if gap is :free(license) { @licenses[slot_for(license.joins, license.force)] += 1 }
  @gaps = proof_only(@gaps + [gap])
}

pub type Totals {
  before: List<Tally>,  // before each gap, and at the end
  pub readonly gaps: ProofOnly<List<Gap>>,
}
  claim @before.size == @gaps.size + 1 and every at, tally in @before { tally.gaps == @gaps[..at] }

pub fn Totals.new(gaps: [Gap]) -> Totals {
  claim result.gaps == gaps

  var tally = Tally(), before = List<Tally>()
  before.push(tally)
  for at, gap in gaps {
    invariant before.size == at + 1 and tally.gaps == gaps[..at]

    tally.add(gap)
    before.push(tally)
  }

  Totals { before, gaps: proof_only(gaps) }
}

pub fn Tally.add_between(edit self, totals: Totals, from: Size, to: Size) {
  proved require from <= to <= totals.gaps.size and @gaps.size + to - from <= Size.max_items()

  spec added = totals.gaps[from..to]
  claim @gaps == old @gaps + added

  (start, end) = (totals.before[from], totals.before[to])
  prove end.gaps == start.gaps + added
  @splits += end.splits - start.splits
  for slot in 0..slot_count {
    invariant every at, count in @licenses {
      count == offered_in(at, old @gaps) + if at < slot { offered_in(at, added) } else { 0 }
    }

    @licenses[slot] += end.licenses[slot] - start.licenses[slot]
  }

  @gaps = proof_only(@gaps + added)
}

pub fn Tally.natural_length(self) -> Int {
  claim meter.splits_before_stress(result) == meter.natural_splits(@gaps)

  meter.length_with(@splits)
}

// Returns the total force of the best reading of that length, if there is one.
pub fn Tally.least_force(self, length: Length) -> Size? {
  claim result == meter.least_force(@gaps, meter.splits_before_stress(length))

  must_join = @natural_length() > length
  var needed = (length - @natural_length()).abs(), total = 0
  for force in 1..greatest_force + 1 {
    // No round adds more than the greatest force for each gap, so the total can't overflow.
    invariant needed >= 0 and 0 <= total <= (force - 1) * greatest_force * Size.max_items()
    invariant meter.least_force(@gaps, meter.splits_before_stress(length))
      == if meter.mildest_from(force, @gaps, must_join, needed) is some(rest) {
        some(total + rest)
      } else {
        none
      }

    taken = min(needed, @licenses[slot_for(must_join, force)])
    total += taken * force
    needed -= taken
  }

  if needed == 0 { total } else { none }
}
