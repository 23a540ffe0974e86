// Says which words rhyme, and gives each rhyme in a poem its letter.
import ./spelling { SpelledWord }

// With seseo, as in much of Seville, z and a soft c are said like s, so cruz rhymes with Jesús.
pub type Accent = castilian | seseo

// Returns every sound from the stressed vowel on. Words with the same sounds rhyme fully.
pub fn full_sound(word: SpelledWord, accent: Accent) -> Text {
  var sounds = ""
  for at in word.vowels[word.stress].at..word.letters.size {
    sounds.add(sound_at(word, at, accent))
  }

  sounds
}

// A pair such as ll, qu, or with seseo the sc of fasces, has its sound at its first letter.
fn sound_at(word: SpelledWord, at: Size, accent: Accent) -> Text {
  require at < word.letters.size

  letters = word.letters
  if letters[at] is 'i' | 'ï' and word.is_glide_at(at) { return "y" }
  if spelling.vowel_sound(letters, at) is some(sound) { return sound.name }
  if spelling.is_silent(letters[at]) or spelling.is_silent_u(letters, at) { return "" }

  next = letters.get(at + 1)
  is_soft = spelling.is_before_front_vowel(letters, at)
  z = match accent {
    :castilian => "z"
    :seseo if letters.get(at - 1) is some('s') => ""
    :seseo => "s"
  }

  match letters[at] {
    'c' if next is some('h') => "ch"
    'c' if is_soft => z
    'z' => z
    'c' | 'q' => "k"
    'g' if is_soft => "j"
    'l' if next is some('l') => "y"
    'l' if letters.get(at - 1) is some('l') => ""
    'v' => "b"
    'x' => "ks"
    else => "{letters[at]}"
  }
}

// Returns the stressed vowel, and the last syllable's if that comes later. Words with the same two
// are assonant. In the last syllable, an i passes for an e and a u for an o.
pub fn assonance(word: SpelledWord) -> Text {
  stressed = word.vowels[word.stress].sound
  last = match word.sound_after_stress() {
    none => ""
    some(:a) => "a"
    some(:e | :i) => "e"
    some(:o | :u) => "o"
  }

  "{stressed.name}{last}"
}

pub type Role =
  | rhyme(Size)  // rhymes are numbered from 0, in the order that they first appear
  | unrhymed
  | unknown  // the line couldn't be read

// Two lines share a rhyme just if they end in the same sound.
pub spec fn are_roles_for(found: [Role], endings: [Text?]) -> Bool {
  found.size == endings.size and every a in 0..endings.size {
    (found[a] is :unknown) == (endings[a] is none) and every b in 0..a {
      (found[a] is :rhyme(_) and found[a] == found[b])
        == (endings[a] is not none and endings[a] == endings[b])
    }
  }
}

// Takes the sound that each line ends in.
pub fn roles(endings: [Text?]) -> List<Role> {
  claim are_roles_for(result, endings)

  numbers = number_rhymes(endings)
  endings.map(ending => role_of(ending, numbers))
}

fn role_of(ending: Text?, numbers: Map<Text, Size>) -> Role {
  sound = ending else return :unknown
  if numbers.get(sound) is some(number) { :rhyme(number) } else { :unrhymed }
}

spec fn are_distinct(numbers: Map<Text, Size>) -> Bool {
  every a, first in numbers {
    first < numbers.size and every b, second in numbers { a == b or first != second }
  }
}

// Numbers the sounds that end more than one line.
fn number_rhymes(endings: [Text?]) -> Map<Text, Size> {
  claim are_distinct(result)
  claim every at, ending in endings {
    if ending is some(sound) and endings[..at].has(ending) { result.has(sound) }
  }

  repeated = repeated_sounds(endings)
  var numbers = Map<Text, Size>()
  for ending in endings {
    sound = ending else continue
    if repeated.has(sound) and not numbers.has(sound) { numbers[sound] = numbers.size }
  }

  numbers
}

fn repeated_sounds(endings: [Text?]) -> Set<Text> {
  claim every at, ending in endings {
    if ending is some(sound) and endings[..at].has(ending) { result.has(sound) }
  }

  var seen = Set<Text>(), repeated = Set<Text>()
  for at, ending in endings {
    invariant every a in 0..at {
      if endings[a] is some(sound) { seen.has(sound) }
    }

    sound = ending else continue
    if seen.has(sound) { repeated.add(sound) } else { seen.add(sound) }
  }

  repeated
}

// By custom, lines of up to eight syllables get small letters, and longer ones get capitals.
const longest_short_line = 8

// Reads a label back, whether its letter is small or a capital. Since that gives the role that the
// label was made from, no two roles look alike.
spec fn is_label_of(label: [u8], role: Role) -> Bool {
  first = label.first() else return false
  letter = Int(first) - if first >= 'a' { Int('a') } else { Int('A') }
  round = if label.size == 1 { 1 } else { parsed_int(label[1..]) else 0 }
  match role {
    :unknown => label == "?"
    :unrhymed => label == "-"
    :rhyme(number) => 0 <= letter < 26 and number == (round - 1) * 26 + letter
  }
}

// After z come a2 to z2, then a3, and so on.
pub fn Role.label(self, length: i128) -> Text {
  claim is_label_of(result.bytes, self)

  match self {
    :unknown => "?"
    :unrhymed => "-"
    :rhyme(number) => {
      first: u8 = if length <= longest_short_line { 'a' } else { 'A' }
      letter = Char(first + u8(number % 26))
      if number < 26 { "{letter}" } else { "{letter}{number / 26 + 1}" }
    }
  }
}

// Whatever their lines' lengths, two labels differ in more than their case unless the role is the
// same.
pub proof fn labels_tell_roles_apart(a: Role, a_length: i128, b: Role, b_length: i128) {
  claim (a.label(a_length).lower_ascii() == b.label(b_length).lower_ascii()) == (a == b)
}
