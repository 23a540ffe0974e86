import random
import ./verse { Verse }
import ./words

fn word(text: Str) -> SpelledWord { spelling.read(text.char_list()) else panic("no vowel") }

// Words between two commas have to have the same sound, and no others may have it.
fn expect_families(families: Str, sound_of: fn(SpelledWord) -> Text) {
  var seen = Set<Text>()
  for family in families.split(',') {
    sounds = Set.of(family.words().map(text => sound_of(word(text))))
    expect sounds.size == 1 and not seen.has_any(sounds)
    seen.add_all(sounds)
  }
}

test "full rhyme goes by sound from the stressed vowel, and not by spelling" {
  expect_families(
    """
      cielo suelo velo, sabe suave AVE, teje protege, calle ensaye, dice rice, día había,
      roque choque, roce, noche coche, búho dúo, rey ley, caro, carro, cana, caña, sigue ligue,
      lágrima, rima, sexo plexo, cruz luz, Jesús, amor, amar, únicamente fuente,
      mix tics, Iraq Irak coñac
      """,
    w => full_sound(w, :castilian),
  )
}

expect full_sound(word("aleluia"), :castilian) == full_sound(word("tuya"), :castilian)

test "an i between vowels rhymes with y, even with a diaeresis" {
  expect_families("aleluïa tuya, paranoïa joya, Maïa playa", w => full_sound(w, :castilian))
}

test "between any two vowels, each way to spell a sound rhymes with the others" {
  spellings = each(["y", "ll", "i", "hi"], ["u", "hu"], ["b", "v"])
  before = each("a", "e", "o", "ú")
  after = each("a", "e", "o", "as")
  accent = each(Accent.all)
  sounds = spellings.map(middle => full_sound(word("t{before}{middle}{after}"), accent))
  expect Set.of(sounds).size == 1
}

test "with seseo, z and a soft c rhyme with s" {
  expect_families("cruz Jesús, casa plaza, dice quise, saca", w => full_sound(w, :seseo))
}

// The ways to spell each sound, without seseo.
table Sibilant | before_e_or_i: Str | elsewhere: Str {
  s            | "s"                | "s"
  z            | "z c"              | "z"
  sz           | "sz sc"            | "sz"
  k            | "k qu"             | "k c"
  sk           | "sk squ"           | "sk sc"
  sch          | "sch"              | "sch"
  ks           | "x ks"             | "x cs"
  kz           | "cz cc"            | "cz"
}

fn said(sibilant: Sibilant, accent: Accent) -> Sibilant {
  match (accent, sibilant) {
    (:seseo, :z | :sz) => :s
    (:seseo, :kz) => :ks
    else => sibilant
  }
}

test "spellings with s, z and c rhyme just if the accent says them alike" {
  accent = each(Accent.all)
  start = each("tá", "pí", "tér")
  ending = each("e", "is", "ia", "a", "o", "")
  var found = List<(Sibilant, Text)>()
  for sibilant in Sibilant.all {
    is_soft = ending.starts_with("e") or ending.starts_with("i")
    for middle in (if is_soft { sibilant.before_e_or_i } else { sibilant.elsewhere }).words() {
      found.push((said(sibilant, accent), full_sound(word("{start}{middle}{ending}"), accent)))
    }
  }

  for (first, first_sound) in found {
    for (second, second_sound) in found {
      expect (first_sound == second_sound) == (first == second)
    }
  }
}

test "assonance takes the stressed vowel and the last one" {
  expect_families(
    """
      gloria rosa Córdoba, aire madre cáliz ángel, día vida cuida purísima, rey fe él, amor Dios voy,
      espíritu Cristo río, héroe verde, muy cruz, mar amáis, agua lágrima alma
      """,
    w => assonance(w),
  )
}

// Returns none if the line isn't counted.
fn rhymes_of(line: Str) -> List<Text>? {
  last = Verse.read(line).last_word() catch _ { return none }
  [full_sound(last, :castilian), full_sound(last, :seseo), assonance(last)]
}

// The word with each mark that may stand at or before that letter.
fn with_each_mark(letters: [Char], at: Size) -> List<Text> {
  (before, after) = (words.text_of(letters[..at]), words.text_of(letters[at + 1..]))
  var marked: List<Text> = ["{before}·{letters[at]}{after}", "{before}~{letters[at]}{after}"]

  // The ü of güe and güi is spelling, and not a mark.
  if letters[at] == 'u' and not spelling.is_silent_u(letters, at) {
    marked.push("{before}ü{after}")
  }

  if letters[at] == 'i' { marked.append(["{before}ï{after}", "{before}Ï{after}"]) }
  marked
}

const pieces = "a e o i i i u u u á í y h gu qu c g s n ll ' mente".words().list()

test "a mark never changes a word's rhyme, whichever it is and wherever it stands" (seed: u64) {
  var rng = random.new(seed)
  for size in 1..9 {
    plain = List.filled_by(size, _ => pieces[rng.below(pieces.size)]).join("")
    letters = plain.trim_chars("'").char_list()
    expected = rhymes_of(plain) else continue
    var lines: List<Text> = ["la_{plain}", "la | {plain}", "{plain} |", "mï {plain}"]
    for at in 0..letters.size { lines.append(with_each_mark(letters, at)) }
    for line in lines {
      if rhymes_of(line) is some(found) { expect (line, found) == (line, expected) }
    }
  }
}

fn pattern(endings: [Text?], length: Int) -> Text {
  roles(endings).map(role => role.label(length)).join("")
}

test "rhymes are lettered as they appear, and a line without one uses no letter" {
  endings: List<Text?> = ["x", "or", none, "al", "al", none, "or"]
  expect pattern(endings, 8) == "-a?bb?a"
  expect pattern(endings, 9) == "-A?BB?A"
  expect pattern([], 8) == ""
}

test "a long poem never runs out of labels" {
  expect [25, 26, 51, 52].map(number => Role.rhyme(number).label(8)) == ["z", "a2", "z2", "a3"]
  expect Set.of(List.filled_by(2000, number => Role.rhyme(number).label(11))).size == 2000
}
