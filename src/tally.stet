// A line's length and least force depend only on how many gaps of each kind come before its last
// stress. So with running totals, any part of a line can be weighed without reading it again.
import ./meter { Gap, Length, greatest_force }

pub data Tally {
  splits: Size = 0,  // the gaps that are naturally apart
  licenses: [Size; 2 * greatest_force] = [0; 2 * greatest_force],  // those on offer, by `slot`
}

fn slot(joins: Bool, force: Int) -> Int {
  force - 1 + if joins { greatest_force } else { 0 }
}

pub fn Tally.add(edit self, gap: Gap) {
  if not gap.is_naturally_joined() { @splits += 1 }
  if gap is :free(license) { @licenses[slot(license.joins, license.force)] += 1 }
}

pub data Totals { before: List<Tally> }  // before each gap, and at the end

pub fn Totals.new(gaps: [Gap]) -> Totals {
  var tally = Tally {}, before = List<Tally>()
  before.push(tally)
  for gap in gaps {
    tally.add(gap)
    before.push(tally)
  }

  Totals { before }
}

// Adds the gaps in `from..to`.
pub fn Tally.add_between(edit self, totals: Totals, from: Size, to: Size) {
  (start, end) = (totals.before[from], totals.before[to])
  @splits += end.splits - start.splits
  for at in 0..@licenses.size { @licenses[at] += end.licenses[at] - start.licenses[at] }
}

pub fn Tally.natural_length(self) -> Int { @splits + 2 }

// Returns the total force of the best reading of that length, if there is one.
pub fn Tally.least_force(self, length: Length) -> Int? {
  must_join = @natural_length() > length
  var needed = (length - @natural_length()).abs(), total = 0
  for force in 1..greatest_force + 1 {
    taken = min(needed, @licenses[slot(must_join, force)])
    total += taken * force
    needed -= taken
  }

  if needed == 0 { total } else { none }
}
