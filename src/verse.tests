import ./readings { meetings, natural_length }

test "the last word's stress changes the count" {
  expect natural_length("la Virgen del Carmen") == 6
  expect natural_length("la Virgen del Pilar") == 7
  expect natural_length("la Virgen de Fátima") == 6
  expect natural_length("Señor, entrégamelo") == 5
  expect natural_length("y no sé de") == 5
  expect natural_length("te quiero únicamente") == 7
  expect natural_length("de bendiciones cólmente") == 7
}

test "vowels join across words, punctuation and a silent h" {
  expect natural_length(each("mi alma", "mi, ¡alma!", "oh alma", "la hora", "y ella")) == 2
  expect natural_length("volvió a Europa") == 4
  expect natural_length(each("mi yugo", "el alma", "mi hueso", "la hiedra")) == 3
}

test "a closed vowel between more open ones can't join both" {
  expect meetings("blanca y alta") == [:wall, :free(:hiatus_before_last_stress)]
  expect meetings("blanca o azul") == [:wall, :free(:unstressed_hiatus)]
  expect meetings("cae al mar") == [:wall, :free(:unstressed_hiatus)]
  expect meetings("rey amado") == [:free(:harsh_diaeresis), :wall]
  expect meetings("hoy y ayer") == [:free(:harsh_diaeresis), :wall, :free(:unstressed_hiatus)]
  expect meetings("veía") == [:free(:harsh_synaeresis), :wall]
  expect meetings("veía más") == [:wall, :free(:harsh_synaeresis)]
  expect meetings("la hiedra") == [:wall, :free(:harsh_diaeresis)]
}

test "the poet's marks move that wall, or remove it" {
  expect meetings("blanca_y azul") == [:marked(:join), :wall]
  expect meetings("blanca y | azul") == [:free(:unstressed_hiatus), :marked(:split)]
  expect meetings("blanca_y_azul") == [:marked(:join), :marked(:join)]
  expect natural_length("la_hiedra") == 2
}
