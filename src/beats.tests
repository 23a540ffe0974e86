import random
import ./phrases
import ./readings { scanned }
import ./verse { Verse }

fn with_beats(text: Str) -> Text {
  verse = Verse.read(text)
  reading = StressedLine(verse).best_reading() else return "none"
  scanned(verse, reading)
}

test "a line needs a stress on 6, or on both 4 and 8" {
  expect with_beats("para la soledad de la mañana") == "pa·ra la so·le·dad de la ma·ña·na"
  expect with_beats("para la mar de la ciudad dormida") == "pa·ra la mar de la ciu·dad dor·mi·da"
  expect with_beats(each("para la mar de la desamparada", "para la de la soledad dormida"))
    == "none"
  expect with_beats("para la soledad de la Macarena") == "none"
}

test "a harsher license is taken if the mildest misses the beats, and two may go opposite ways" {
  expect with_beats("la suave mirada de una madre")
    == "la su·a·ve mi·ra·da de‿u·na ma·dre; diaeresis: su·ave"
  expect with_beats("la suave mirada de ese poeta")
    == "la su·a·ve mi·ra·da de‿e·se po~e·ta; diaeresis: su·ave; synaeresis: po~eta"
}

test "a dip parts on whichever side gives the beats" {
  expect with_beats("cuando la luz caía de la montaña")
    == "cuan·do la luz ca·í~a de la mon·ta·ña; synaeresis: caí~a"
  expect with_beats("cuando la tarde caía dormida") == "none"
  expect with_beats("cuando la tarde caía por los campos")
    == "cuan·do la tar·de ca~í·a por los cam·pos; synaeresis: ca~ía"
  expect with_beats("para la mañana oh amada mía")
    == "pa·ra la ma·ña·na‿oh | a·ma·da mí·a; hiatus: oh | amada"
}

test "of equal readings, the one with the first license is taken" {
  expect with_beats("para la soledad, poeta, poeta")
    == "pa·ra la so·le·dad, po~e·ta, po·e·ta; synaeresis: po~eta"
  expect with_beats("caía la claridad de la mañana")
    == "ca~í·a la cla·ri·dad de la ma·ña·na; synaeresis: ca~ía"
}

// Tries both choices at every free gap, and returns the joins of the best reading that fits.
fn by_trying_every_reading(line: StressedLine) -> List<Bool>? {
  gaps = line.open.gaps
  var fitting = List<(Int, List<Bool>, List<Bool>)>()
  for bits in 0..1 << gaps.count(gap => gap is :free(_)) {
    var joins = List<Bool>(), is_second_best = List<Bool>(), force = 0, rest = bits
    for at, gap in gaps {
      var is_joined = gap is :marked(:join)
      if gap is :free(license) {
        is_joined = rest % 2 == 1
        rest /= 2
        is_at_wall = line.walled.gaps[at] is :wall and not is_joined
        is_taken = license.joins == is_joined and not is_at_wall
        if is_taken { force += license.force }
        is_second_best.push(not is_taken and (license.joins or not is_at_wall))
      }

      joins.push(is_joined)
    }

    syllables =
      List.filled_by(joins.size + 1, vowel => joins[..vowel].count(is_joined => not is_joined) + 1)
    var stressed = Set<Int>()
    for vowel, syllable in syllables {
      if line.is_stressed[vowel] { stressed.add(syllable) }
    }

    has_beats = stressed.has(6) or stressed.has(4) and stressed.has(8)
    if syllables[line.walled.stress] == 10
        and has_beats
        and not dips.has_unsayable_syllable(line.open, joins) {
      fitting.push((force, is_second_best, joins))
    }
  }

  fitting.min()?.2
}

test "the search agrees with trying every reading" (seed: u64) {
  var rng = random.new(seed)
  verse = phrases.read_drawn(phrases.generate(edit rng, 4 + rng.below(4)).text()) else return

  if verse.open.gaps.count(gap => gap is :free(_)) > 10 { return }  // too many to try
  line = StressedLine(verse)
  expect line.best_reading().map(reading => readings.joins(reading))
    == by_trying_every_reading(line)
}
