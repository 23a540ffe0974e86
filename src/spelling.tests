// Divides a word with hyphens, and writes its stressed vowel as a capital.
fn divided(text: Str) -> Text {
  word = read(text.char_list()) else return "no vowel"
  var starts = List<Size>(), shown = ""
  for index in 1..word.vowels.size {
    if word.vowels[index].onset is not :diphthong { starts.push(word.syllable_start(index)) }
  }

  for at, letter in word.letters {
    if starts.has(at) { shown.add("-") }
    is_stressed = at == word.vowels[word.stress].at
    shown.push_char(if is_stressed { unicode.upper_char(letter) } else { letter })
  }

  shown
}

// Each of the words is written as `divided` should give it.
fn expect_divisions(words: Str) {
  for word in words.words() { expect divided(unicode.lower(word.replace("-", ""))) == word }
}

test "one consonant goes with the next vowel, and so does a pair that can begin a word" {
  expect_divisions("cA-sa nO-che cA-lle tiE-rra mA-dre tEm-plo sAn-gre co-fra-dÍ-a ni-ñEz")
  expect_divisions("ins-tAn-te cons-truIr at-lE-ta hOn-ra Is-la an-hE-lo e-xA-men ac-ciÓn")
  expect_divisions("hA-bla tE-cla rI-fle sI-glo A-bre sA-cro cO-fre ci-prÉs cuA-tro")
}

test "a closed vowel without an accent shares its neighbor's syllable" {
  expect_divisions("ciE-lo Ai-re glO-ria cAu-sa ciu-dAd cuI-da viU-da cuÍ-da-me diOs")
  expect_divisions("buEy lim-piÁis a-ve-ri-guÉis")
}

test "two open vowels, two of a kind, or a closed one with an accent stay apart" {
  expect_divisions("po-E-ta a-É-re-o cre-Er chi-I-ta ma-rÍ-a pa-Ís ba-Úl o-Í-a ve-Í-ais")
}

test "an h changes nothing, unless a glide follows it" {
  expect_divisions("a-hO-ra ahu-mAr prohi-bIr bÚ-ho a-za-hAr")
  expect_divisions("a-hue-cAr vi-huE-la re-huIr des-hiE-lo huÍ-a a-le-lU-ia")
}

test "the u of que and gui is silent" {
  expect_divisions("quE a-quÍ guE-rra guÍ-a si-guiÓ A-gua ver-güEn-za quiE-ro quÓ-rum")
}

test "a y is a consonant only before a vowel" {
  expect_divisions("Y rEy rE-yes mUy es-tOy u-ru-guAy a-yEr cÓn-yu-ge mA-ry")
}

test "the stress follows the accent, or else the ending" {
  expect_divisions("vIr-gen lU-ces a-mOr ver-dAd ro-bOts cÁ-liz lÁ-gri-ma en-trÉ-ga-me-lo")
}

test "an adverb ends on the stress of mente" {
  expect_divisions("dul-ce-mEn-te ú-ni-ca-mEn-te cor-tés-mEn-te mEn-te a-clÁ-men-te")
}

fn stressed_letter(text: Str) -> Size {
  word = read(text.char_list()) else panic("no vowel")
  word.vowels[word.stress].at
}

test "a verb in -men keeps its stress when te is added" {
  start = each("c", "d", "pl", "conf", "entusi")
  (plain, accented) = each(("a", "á"), ("e", "é"), ("o", "ó"), ("ue", "ué"))
  coda = each("", "l", "r", "s")
  if accented.ends_with("é") and coda == "s" { return }  // No verb ends so, but cortés does.
  expect stressed_letter("{start}{accented}{coda}mente")
    == stressed_letter("{start}{plain}{coda}men")
}

test "an adverb is stressed on men, wherever its adjective is" {
  adjective = each("dulce", "vil", "feliz", "fácil", "única", "fría", "cortés", "común", "estéril")
  expect stressed_letter("{adjective}mente") == adjective.char_count() + 1
}

expect divided("JESÚS") == "je-sÚs"
expect divided("pa'lante") == "pa'-lAn-te"
expect divided("d’este") == "d’Es-te" and divided("pa’ir") == "pA’ir"
expect divided("Sr") == "no vowel"
expect divided("") == "no vowel"

fn syllables(text: Str) -> Text { unicode.lower(divided(text)) }

test "leaving out a word's last e runs it into the next word, and changes nothing else" {
  first = each("de", "que", "porque", "sigue", "este", "entre", "noche", "calle", "siempre")
  second = each("el", "alma", "ira", "otro", "un", "hoy", "hombre", "aire")
  apostrophe = each("'", "’")
  expect syllables("{first.trim_suffix("e")}{apostrophe}{second}")
    == "{syllables(first).trim_suffix("e")}{apostrophe}{syllables(second)}"
}

const alphabet = "aeiouyíühgqnsrl'"

test "any run of letters divides in order, with a vowel in every syllable" (picks: List<u8>) {
  choices = alphabet.char_list()
  word = read(picks.map(pick => choices[Int(pick) % choices.size])) else return
  for index in 1..word.vowels.size {
    expect word.vowels[index - 1].at < word.syllable_start(index) <= word.vowels[index].at
  }
}
