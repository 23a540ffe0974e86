import ./meter { Line }
import ./readings { sum_of_forces }

test "a tally weighs part of a line as its best reading does" (gaps: List<Gap>, from: u8, to: u8) {
  end = Int(to) % (gaps.size + 1)
  start = Int(from) % (end + 1)
  var tally = Tally()
  tally.add_between(Totals(gaps), start, end)

  line = Line { gaps: gaps[start..], stress: end - start }
  expect tally.natural_length() == line.natural_reading().length()
  for length in 1..line.stress + 4 {
    best = line.best_reading(length)
    force = sum_of_forces(best)
    expect tally.least_force(length) == if best.length() == length { some(force) } else { none }
  }
}
