// Finds a word's vowels, syllables and stress by the rules of Spanish spelling. It knows nothing of
// verse, so neither a poet's marks nor a license can move a word's stress.
import unicode

// The five vowel sounds, and how far the mouth opens for each.
pub table Sound | openness: Int {
  a             | 3
  e             | 2
  i             | 1
  o             | 2
  u             | 1
}

pub fn Sound.is_closed(self) -> Bool { self is :i | :u }

// How a vowel stands to what comes before it in its word. A silent h is never in the way.
pub type Onset =
  | consonant  // a consonant comes first: ca·sa
  | glide      // it's an i or a u that is said like a consonant: hue·so, vi·hue·la
  | hiatus     // it begins the word, or a new syllable after a vowel: po·e·ta
  | diphthong  // it shares a syllable with the vowel before it: cie·lo

pub data Vowel {
  at: Size,  // its place among the word's letters
  sound: Sound,
  onset: Onset,
}

// A word as its spelling says it, whatever marks the poet has put in it.
pub type SpelledWord {
  pub readonly letters: List<Char>,  // in lower case
  pub readonly vowels: List<Vowel>,
  pub readonly stress: Size,  // the place of the stressed vowel among `vowels`
} where stress < vowels.size
  claim are_in_order(@vowels, @letters.size) and are_vowels_of(@vowels, @letters, @letters.size)
  claim are_consonants_found(@vowels, @letters)
  claim @vowels[0].onset is not :diphthong and @vowels[@vowels.size - 1].onset is not :glide
  claim is_stressed_by_rule(@letters, @vowels, @stress)

pub spec fn are_in_order(vowels: [Vowel], end: Int) -> Bool {
  every index, vowel in vowels {
    vowel.at < end and every earlier in 0..index { vowels[earlier].at < vowel.at }
  }
}

// They're all the vowels among the letters before `end`, and nothing else.
spec fn are_vowels_of(vowels: [Vowel], letters: [Char], end: Int) -> Bool {
  require 0 <= end <= letters.size and are_in_order(vowels, end)

  vowels.all(vowel => vowel_sound(letters, vowel.at) == some(vowel.sound)) and every at in 0..end {
    vowel_sound(letters, at) is none or any vowel in vowels { vowel.at == at }
  }
}

// A vowel follows a consonant just if some letter since the vowel before it isn't silent.
spec fn are_consonants_found(vowels: [Vowel], letters: [Char]) -> Bool {
  require are_in_order(vowels, letters.size)

  every index, vowel in vowels {
    from = if index == 0 { 0 } else { vowels[index - 1].at + 1 }
    (vowel.onset is :consonant) == any at in from..vowel.at { not is_silent(letters[at]) }
  }
}

// How many syllables begin after the vowel at `index`.
spec fn syllables_after(vowels: [Vowel], index: Int) -> Int {
  require 0 <= index < vowels.size

  vowels[index + 1..].count(vowel => vowel.onset is not :diphthong)
}

// A written accent takes the stress, unless the word may be an adverb. With no accent, it's on the
// second from last syllable after a vowel, an n or an s, and otherwise on the last.
spec fn is_stressed_by_rule(letters: [Char], vowels: [Vowel], stress: Int) -> Bool {
  require 0 <= stress < vowels.size and are_in_order(vowels, letters.size)

  is_soft = syllables_after(vowels, 0) > 0 and has_soft_ending(letters)
  follows_ending = syllables_after(vowels, stress) == if is_soft { 1 } else { 0 }
  if not vowels.any(vowel => has_accent(letters[vowel.at])) { return follows_ending }
  has_accent(letters[vowels[stress].at])
    or follows_ending and letters.last_items(5) == ['m', 'e', 'n', 't', 'e']
}

pub fn is_letter(c: Char) -> Bool {
  unicode.lower_char(c) is 'a'..='z' | 'á' | 'é' | 'í' | 'ó' | 'ú' | 'ï' | 'ü' | 'ñ'
}

pub spec fn has_no_vowel(letters: [Char]) -> Bool {
  every at in 0..letters.size { vowel_sound(letters, at) is none }
}

// Returns none if there's no vowel to say, as in "Sr".
pub fn read(written: [Char]) -> SpelledWord? {
  claim if result is some(word) { word.letters == written.map(c => unicode.lower_char(c)) }
  claim (result is none) == has_no_vowel(written.map(c => unicode.lower_char(c)))

  letters = written.map(c => unicode.lower_char(c))
  var vowels = List<Vowel>()
  for at in 0..letters.size {
    invariant are_in_order(vowels, at) and are_vowels_of(vowels, letters, at)
    invariant if vowels.last() is some(last) and last.onset is :glide {
      last.at + 1 == at < letters.size and vowel_sound(letters, at) is not none
    }

    invariant vowels.is_empty() or vowels[0].onset is not :diphthong

    sound = vowel_sound(letters, at) else continue
    vowels.push(Vowel { at, sound, onset: onset_of(letters, at, sound, vowels.last()) })
  }

  if vowels.is_empty() { return none }
  stress = find_stress(letters, vowels)
  SpelledWord { letters, vowels, stress }
}

fn plain_sound(letter: Char?) -> Sound? {
  match try letter {
    'a' | 'á' => :a
    'e' | 'é' => :e
    'i' | 'í' | 'ï' => :i
    'o' | 'ó' => :o
    'u' | 'ú' | 'ü' => :u
    else => none
  }
}

fn has_accent(letter: Char) -> Bool { letter is 'á' | 'é' | 'í' | 'ó' | 'ú' }

// An apostrophe stands for a sound that's left out, as in "pa'l".
fn is_apostrophe(letter: Char) -> Bool { letter is '\'' | '’' }

pub fn is_silent(letter: Char) -> Bool { letter == 'h' or is_apostrophe(letter) }

// Is the next letter an e or an i? That changes the sound of c, g, gu and qu.
pub fn is_before_front_vowel(letters: [Char], at: Size) -> Bool {
  plain_sound(letters.get(at + 1)) is some(:e | :i)
}

// Is the letter between a g or a q and an e or an i? An apostrophe stands for the e: qu'el.
fn is_inside_gue_or_que(letters: [Char], at: Size) -> Bool {
  is_elided = letters.get(at + 1) is some(next) and is_apostrophe(next)
  letters.get(at - 1) is some('g' | 'q') and (is_elided or is_before_front_vowel(letters, at))
}

// The u of que, qui, gue and gui.
pub fn is_silent_u(letters: [Char], at: Size) -> Bool {
  require at < letters.size

  letters[at] == 'u' and is_inside_gue_or_que(letters, at)
}

// Returns none for a consonant or a silent letter. A y is a vowel unless a vowel follows it.
pub fn vowel_sound(letters: [Char], at: Size) -> Sound? {
  require at < letters.size

  if is_silent_u(letters, at) { return none }
  if letters[at] == 'y' and plain_sound(letters.get(at + 1)) is none { return :i }
  plain_sound(letters[at])
}

fn onset_of(letters: [Char], at: Size, sound: Sound, previous: Vowel?) -> Onset {
  require at < letters.size and (previous?.at else -1) < at

  between = letters[if previous is some(vowel) { vowel.at + 1 } else { 0 }..at]
  if not between.all(letter => is_silent(letter)) { return :consonant }

  is_weak = sound.is_closed() and not has_accent(letters[at])
  if is_weak and at > 0 and plain_sound(letters.get(at + 1)) is not none { return :glide }

  before = previous else return :hiatus
  is_diphthong = if before.sound.is_closed() and sound.is_closed() {
    before.sound != sound
  } else {
    is_weak or before.sound.is_closed() and not has_accent(letters[before.at])
  }

  if is_diphthong { :diphthong } else { :hiatus }
}

// Returns the place among `vowels` of each syllable's main vowel. That's the most open one, or the
// second of two closed ones (cuida), unless that is a y (muy).
fn main_vowels(letters: [Char], vowels: [Vowel]) -> List<Size> {
  proved require are_in_order(vowels, letters.size)
  proved require vowels.size > 0 and vowels[0].onset is not :diphthong
  claim result.size == syllables_after(vowels, 0) + 1
  claim every syllable, main in result {
    main < vowels.size and syllables_after(vowels, main) == result.size - 1 - syllable
  }

  var found = List<Size>()
  for index, vowel in vowels {
    invariant found.size == if index == 0 { 0 } else { syllables_after(vowels[..index], 0) + 1 }
    invariant every syllable, main in found {
      main < index and syllables_after(vowels[..index], main) == found.size - 1 - syllable
    }

    if vowel.onset is not :diphthong {
      found.push(index)
      continue
    }

    edit best = found[found.size - 1]
    if vowel.sound.openness >= vowels[best].sound.openness and letters[vowel.at] != 'y' {
      best = index
    }
  }

  found
}

fn find_stress(letters: [Char], vowels: [Vowel]) -> Size {
  proved require are_in_order(vowels, letters.size)
  proved require vowels.size > 0 and vowels[0].onset is not :diphthong
  claim result < vowels.size and is_stressed_by_rule(letters, vowels, result)

  if vowels.find_last_where(vowel => has_accent(letters[vowel.at])) is some(accented) {
    if not is_adverb(letters, vowels.size - 1 - accented) { return accented }
  }

  syllables = main_vowels(letters, vowels)
  from_end = if syllables.size > 1 and has_soft_ending(letters) { 2 } else { 1 }
  syllables[syllables.size - from_end]
}

pub fn before_mente(letters: [Char]) -> [Char]? { letters.strip_suffix(['m', 'e', 'n', 't', 'e']) }

// An adverb keeps its adjective's accent, but ends on the stress of "mente": únicamente. An accent
// on the vowel before that ending is a verb's, as in aclámente and cólmente, unless the adjective
// ends like común or cortés.
//
// This only chooses the last stress of a word that has an accent. Whether there's an earlier one
// too is for `stresses.stressed_stem`, which needn't know what kind of word it is.
fn is_adverb(letters: [Char], vowels_after_accent: Int) -> Bool {
  stem = before_mente(letters) else return false
  vowels_after_accent > 2 or stem.last() is some('n') or stem.last_items(2) == ['é', 's']
}

// Without a written accent, these endings put the stress on the second from last syllable.
fn has_soft_ending(letters: [Char]) -> Bool {
  require letters.size > 0

  last = letters.size - 1
  follows_vowel = plain_sound(letters.get(last - 1)) is not none
  match letters[last] {
    'n' | 's' => follows_vowel
    'y' => not follows_vowel
    else => plain_sound(letters[last]) is not none
  }
}

// Do these two consonants always begin a syllable together?
fn are_inseparable(first: Char, second: Char) -> Bool {
  match second {
    'h' => first == 'c'
    'l' => first is 'b' | 'c' | 'f' | 'g' | 'k' | 'l' | 'p'
    'r' => first is 'b' | 'c' | 'd' | 'f' | 'g' | 'k' | 'p' | 'r' | 't'
    else => false
  }
}

// Returns the letter at which a syllable begins, if this vowel is the first one in it.
pub fn SpelledWord.syllable_start(self, vowel: Size) -> Size {
  require 1 <= vowel < @vowels.size
  claim @vowels[vowel - 1].at < result <= @vowels[vowel].at

  from = @vowels[vowel - 1].at + 1
  var end = @vowels[vowel].at
  if end == from { return end }

  // Consonants before an apostrophe divide as if the vowel were in its place: es·t'al·ma.
  if @letters[from..end].find_where(letter => is_apostrophe(letter)) is some(count) and count > 0 {
    if @letters[from + count..end].all(letter => is_silent(letter)) { end = from + count }
  }

  start_of_cluster(@letters, end - 1)
}

// The letter at `last` begins a syllable, along with any before it that can't be parted from it.
// Returns where they start.
fn start_of_cluster(letters: [Char], last: Size) -> Size {
  require 1 <= last < letters.size

  // A silent u stays with its g or q, and keeps an apostrophe that stands for its e: pa'·qu'el.
  u = if is_apostrophe(letters[last]) { last - 1 } else { last }
  if is_silent_u(letters, u) { return u - 1 }
  if are_inseparable(letters[last - 1], letters[last]) { last - 1 } else { last }
}

// Would a break before that letter stand just before or just after a silent u?
pub fn SpelledWord.is_beside_silent_u(self, at: Size) -> Bool {
  require 1 <= at < @letters.size

  is_silent_u(@letters, at - 1) or is_silent_u(@letters, at)
}

// The ü of güe and güi is ordinary spelling, and only says that the u is heard.
pub fn SpelledWord.has_diaeresis(self, vowel: Size) -> Bool {
  require vowel < @vowels.size

  at = @vowels[vowel].at
  @letters[at] == 'ï' or @letters[at] == 'ü' and not is_inside_gue_or_que(@letters, at)
}

// Does the vowel have a diaeresis, though none of the word's vowels is beside it to part from?
pub fn SpelledWord.has_lone_diaeresis(self, vowel: Size) -> Bool {
  require vowel < @vowels.size

  @has_diaeresis(vowel)
    and (vowel == 0 or @vowels[vowel].onset is :consonant)
    and (vowel == @vowels.size - 1 or @vowels[vowel + 1].onset is :consonant)
}

// Is that letter an i or a u that's said like a consonant, as in aleluia?
pub fn SpelledWord.is_glide_at(self, at: Size) -> Bool {
  @vowels.get(@vowels.partition_point(vowel => vowel.at < at)) is some(found)
    and found.at == at
    and found.onset is :glide
}

// Returns the main vowel of the last syllable, or none if that's the stressed syllable.
pub fn SpelledWord.sound_after_stress(self) -> Sound? {
  if @vowels[@stress + 1..].all(vowel => vowel.onset is :diphthong) { return none }
  syllables = main_vowels(@letters, @vowels)
  @vowels[syllables[syllables.size - 1]].sound
}

pub fn SpelledWord.has_one_syllable(self) -> Bool {
  @vowels[1..].all(vowel => vowel.onset is :diphthong)
}

pub fn SpelledWord.ends_in_vowel(self) -> Bool {
  @letters[@vowels[@vowels.size - 1].at + 1..].all(letter => is_silent(letter))
}
