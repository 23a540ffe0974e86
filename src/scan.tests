import random
import ./phrases { Phrase }
import ./readings { natural_length, sum_of_forces }

fn check_whole(text: Str, length: Length) -> Finding { check(text, :whole(length), :full) }

fn check_halves(text: Str, wanted: Halves) -> Finding { check(text, :halves(wanted), :full) }

fn check_beats(text: Str) -> Finding { check(text, :with_beats, :full) }

test "a line that fits comes with its reading and its licenses" {
  expect check_whole("mi alma, Señor", 6) == Finding {
    verdict: :fits(6, 5),
    text: "mi | al·ma, Se·ñor",
    notes: ["hiatus: mi | alma"],
    last_word: spelling.read("Señor".char_list()),
  }
}

test "a line that doesn't fit is left as it was written, with how near it can come" {
  expect check_whole("  mi alma,  Señor ", 8) == Finding {
    verdict: :too_short(6),
    text: "  mi alma,  Señor ",
    notes: ["too short for 8: it counts 5, and at most 6 if forced"],
    last_word: spelling.read("Señor".char_list()),
  }

  expect check_whole("el poeta | ama", 4) == Finding {
    verdict: :too_long(5),
    text: "el poeta | ama",
    notes: ["too long for 4: it counts 6, and at least 5 if forced"],
    last_word: spelling.read("ama".char_list()),
  }
}

test "a line that would only fit against its marks doesn't fit" {
  expect check_whole("mi alma", 3).verdict == :fits(3, 3)
  expect check_whole("mi_alma", 3).verdict == :too_short(2)
  expect check_whole("mi|alma", 2).verdict == :too_long(3)
  expect check_whole("süave", 2).verdict == :too_long(3)
}

test "a line fits if its last word's dip can part after the stress" {
  finding = check_whole("cuando la tarde ya caía", 8)
  expect finding.verdict == :fits(8, 8)
  expect finding.text == "cuan·do la tar·de ya ca~í·a" and finding.notes == ["synaeresis: ca~ía"]
  expect check_whole("cuando la tarde ya caía", 7).verdict == :too_long(8)
}

test "a line that fits with a synaeresis marked also fits without the mark" {
  marked = each("ve~ía", "o~ía", "ba~hía", "cre~íais", "ve~ía más", "veí~a más", "ha ca~ído")
  length = natural_length(marked)
  expect check_whole(marked.replace("~", ""), length).verdict is :fits(_, _)
}

test "a dip leaves its milder join free" {
  expect check_whole("caí y amé", 4).notes == ["synaeresis: ca~í"]
}

test "the u of qu' is never a syllable" {
  expect check_whole("qu'el alma", 4).verdict == :too_short(3)
  expect check_whole("porqu'un día", 4).notes == []
  expect check_whole("pa'qu'el alma", 4).text == "pa'·qu'el al·ma"
  expect check_whole("est'alma", 3).text == "es·t'al·ma"
}

test "a line that can't be counted says why" {
  expect check_whole("el_alma", 3) == Finding {
    verdict: :unreadable,
    text: "el_alma",
    notes: ["can't be counted: the join at \"alma\" isn't between two vowels"],
  }
}

const pieces = "aeiouyíüïhgqnsl _|~·,'7\u{301}".char_list()

test "any jumble gets a verdict" (picks: List<u8>, length: Length) {
  var text = ""
  for pick in picks { text.push_char(pieces[Int(pick) % pieces.size]) }
  finding = check_whole(text, length)
  expect finding.verdict is :fits(_, _) or finding.notes.size == 1
}

fn in_halves(text: Str, first: Length, second: Length) -> Text {
  finding = check_halves(text, Halves { first, second })
  ([finding.text] + finding.notes).join("; ")
}

test "a weak cut is named in its place among the licenses" {
  expect in_halves("suave de ¡mi alma!", 5, 3)
    == "su·a·ve de || ¡mi | al·ma!; diaeresis: su·ave; weak cut: de || mi; hiatus: mi | alma"
}

test "any other reason not to count a line comes before a misplaced ||" {
  rest = each("7", "Sr.", "XII", "el_alma", "so·l", "alma_", "mi _|| alma")
  expect check_halves("|| sol || {rest}", Halves { first: 2, second: 2 })
    == check_whole("|| sol || {rest}", 4)
}

test "without halves, || is a plain break wherever it is" {
  expect check_whole("|| mi || alma || arde ||", 5) == check_whole("| mi | alma | arde |", 5)
}

test "a line that fits at no cut is left as it was written" {
  expect in_halves(" po·eta  Señor", 7, 7)
    == ` po·eta  Señor; not 7+7: it counts 3+3, cut after "po·eta"`
  expect in_halves("mi_alma", 2, 2) == "mi_alma; not 2+2: it has no place for a cut"
}

test "a word to write out is judged on the whole line, and not on its half" {
  expect check_halves("YO TE VI, Señor", Halves { first: 4, second: 3 }).verdict is :unreadable
}

// Those of the unstressed words that a generated phrase may have.
const small_words = "a y o e mi la que de el donde cuando".words().list()

fn without_punctuation(text: Str) -> Text {
  words.text_of(text.char_list().filter(c => c is not ',' | '-' | '¡' | '!'))
}

fn bare(word: Str) -> Text { without_punctuation(word).replace("·", "").replace("~", "") }

fn least_force(text: Str, length: Length) -> Int {
  sum_of_forces(Verse.read(text).walled.best_reading(length))
}

// Cuts the text at every space, and checks the two pieces as lines. It returns what should be
// printed, apart from the punctuation.
fn by_trying_every_cut(phrase: Phrase, wanted: Halves) -> List<Text> {
  var fitting = List<(Int, List<Text>)>(), misses = List<(Int, Text)>()
  for word in 1..phrase.pieces.size {
    if phrase.pieces[word].0 == "_" { continue }
    (first, second) = phrase.cut_before(word)
    before = without_punctuation(phrase.pieces[word - 1].1)
    counts = (natural_length(first), natural_length(second))
    miss = (counts.0 - wanted.first).abs() + (counts.1 - wanted.second).abs()
    misses.push((miss, "it counts {counts.0}+{counts.1}, cut after \"{before}\""))

    (left, right) = (check_whole(first, wanted.first), check_whole(second, wanted.second))
    if left.verdict is not :fits(_, _) or right.verdict is not :fits(_, _) { continue }
    var force = least_force(first, wanted.first) + least_force(second, wanted.second)
    var printed = [without_punctuation("{left.text} || {right.text}")] + left.notes
    if small_words.has(bare(before)) {
      force += 8
      printed.push("weak cut: {bare(before)} || {bare(phrase.pieces[word].1)}")
    }

    fitting.push((force, printed + right.notes))
  }

  if fitting.min_by(fit => fit.0) is some(least) { return least.1 }
  reason = misses.min_by(miss => miss.0)?.1 else "it has no place for a cut"
  [without_punctuation(phrase.text()), "not {wanted}: {reason}"]
}

test "halves agree with cutting the text everywhere, and fit again when pasted back" (seed: u64) {
  var rng = random.new(seed)
  phrase = phrases.generate(edit rng, 1 + rng.below(8))
  text = phrase.text()
  verse = phrases.read_drawn(text) else return
  length = verse.walled.natural_reading().length()
  for first in 1..length + 2 {
    wanted = Halves { first, second: max(length - first + rng.below(5) - 1, 1) }
    finding = check_halves(text, wanted)
    expect [without_punctuation(finding.text)] + finding.notes
      == by_trying_every_cut(phrase, wanted)
    if finding.verdict is :fits_in_halves(_) {
      expect check_halves(finding.text, wanted) == Finding { ..finding, notes: [] }
    }
  }
}

test "a line that's off the beat lists each stressed syllable once, as it's read without beats" {
  expect check_beats(" está alta la casa de los dolores ") == Finding {
    verdict: :off_beat,
    text: " está alta la casa de los dolores ",
    notes: ["off beat: it's stressed on 2 5 10, and needs 6, or 4 and 8"],
    last_word: spelling.read("dolores".char_list()),
  }

  expect check_beats("Virgen que caminas por la de oro").notes
    == ["off beat: it's stressed on 1 5 10, and needs 6, or 4 and 8"]
}

test "beats only change the answer for a line that can have 11, and survive pasting back" (
  seed: u64,
) {
  var rng = random.new(seed)
  for word_count in 3..9 {
    text = phrases.generate(edit rng, word_count).text()
    (plain, finding) = (check_whole(text, 11), check_beats(text))
    if plain.verdict is not :fits(_, _) {
      expect finding == plain
    } else if finding.verdict is :fits(_, _) {
      expect check_beats(finding.text) == Finding { ..finding, notes: [] }
    } else {
      expect finding.verdict is :off_beat
      expect check_beats(plain.text).notes == finding.notes
    }
  }
}
