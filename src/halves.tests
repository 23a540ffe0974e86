import random
import ./cuts
import ./phrases
import ./verse { Verse }

// The number of words before the best cut, and the licenses that the line needs.
fn divided(text: Str, first: Length, second: Length) -> (Size, List<meter.License>)? {
  verse = Verse.read(text)
  division = try best_division(verse.open, cuts.permitted(verse), Halves { first, second })
  taken = division.reading().choices.filter_map(choice => choice.license())
  (division.cut.word, taken)
}

test "each half has its own ending, and nothing joins across the cut" {
  expect divided("Virgen del Gran Dolor, Madre del Redentor", 7, 7) == some((4, []))
  expect divided("Virgen purísima, flor de Sevilla", 5, 5) == some((2, []))
  expect divided("quien habla solo espera hablar a Dios un día", 7, 7) == some((4, []))
  expect divided("quien habla solo espera_hablar a Dios un día", 7, 7) is none
}

test "a weak cut weighs more than any other license" {
  expect divided("canta la mar azul", 4, 4) == some((2, [:weak_cut]))
  expect divided("cielo de alma", 2, 3) == some((1, [:hiatus_before_last_stress]))
  expect divided("sol de o aire", 3, 3) == some((2, [:weak_cut, :hiatus_before_last_stress]))
}

test "of equally forced cuts, the earliest is taken" {
  expect divided("allá oh alma", 3, 2) == some((1, []))
}

fn counted(text: Str, first: Length, second: Length) -> (Size, Int, Int)? {
  verse = Verse.read(text)
  counts = try nearest_counts(verse.open, cuts.permitted(verse), Halves { first, second })
  (counts.cut.word, counts.first, counts.second)
}

test "the nearest counts miss by least in total, at the earliest of equal cuts" {
  expect counted("quien habla solo espera_hablar a Dios un día", 7, 7) == some((3, 5, 9))
  expect counted("sol mar luz", Int.max_value(), Int.max_value()) == some((1, 2, 3))
  expect counted("Macarena", 7, 7) is none
}

fn expect_tally_of(found: Tally, half: OpenLine) {
  var tally = Tally()
  for gap in half.walled().gaps[..half.stress] { tally.add(gap) }
  expect found.splits == tally.splits and found.licenses == tally.licenses
}

test "the survey tallies each half as if it had been read" (seed: u64) {
  var rng = random.new(seed)
  text = phrases.generate(edit rng, 2 + rng.below(8)).text()
  verse = phrases.read_drawn(text) else return
  survey = Survey(verse.open)
  for cut in cuts.permitted(verse) {
    expect_tally_of(survey.first_tally(verse.open, cut), first_half(verse.open, cut))
    expect_tally_of(survey.second_tally(verse.open, cut), second_half(verse.open, cut))
  }
}
