// What several modules' tests ask of a line or a reading.
import ./meter { Gap, Reading }
import ./notation
import ./verse { Verse }

// What the line counts without licenses.
pub fn natural_length(text: Str) -> Int { Verse.read(text).walled.natural_reading().length() }

// The gaps at which two vowels meet.
pub fn meetings(text: Str) -> List<Gap> {
  verse = Verse.read(text)
  var found = List<Gap>()
  for at, seam in verse.seams {
    if seam.onset is not :consonant { found.push(verse.walled.gaps[at]) }
  }

  found
}

pub fn sum_of_forces(reading: Reading) -> Int {
  reading.choices.sum(choice => choice.license()?.force else 0)
}

pub fn joins(reading: Reading) -> List<Bool> { reading.choices.map(choice => choice.is_joined) }

// The full reading, and then the names of its licenses.
pub fn scanned(verse: Verse, reading: Reading) -> Text {
  ([notation.show(verse, reading)] + notation.license_notes(verse, reading)).join("; ")
}
