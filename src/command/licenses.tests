// Which licenses the command takes.
import server/scenarios
import ../main { expect_report }

test "a synaeresis before -mente weighs what it would without that ending" with scenarios {
  poem = """
    el poeta miró fríamente el mar
    el poeta miró fría nieve y mar
    miró fríamente la luz del altar
    """
  report = """
    line  count      rhyme  reading
       1  11 (10+1)  A      el po~eta miró fríamente el mar
                              synaeresis: po~eta
       2  11 (10+1)  A      el po~eta miró fría nieve y mar
                              synaeresis: po~eta
       3  11 (10+1)  A      miró frí~amente la luz del altar
                              synaeresis: frí~amente

    Rhyme: AAA
    Lines that fit: 3 of 3
    """
  expect_report("-n 11 --brief", poem, report)
}

test "a hiatus or a diaeresis is milder at the stress before -mente" with scenarios {
  poem = """
    te amaba íntimamente
    yo te amaba hondamente
    te amaba suavemente
    te amaba eternamente
    """
  report = """
    line  count      rhyme  reading
       1  8          a      te amaba | íntimamente
                              hiatus: amaba | íntimamente
       2  8          a      yo te amaba | hondamente
                              hiatus: amaba | hondamente
       3  8          a      te amaba su·avemente
                              diaeresis: su·avemente
       4  8          a      te | amaba eternamente
                              hiatus: te | amaba

    Rhyme: aaaa
    Lines that fit: 4 of 4
    """
  expect_report("-n 8 --brief", poem, report)
}

test "--rhythm weighs a word in -mente in the same way" with scenarios {
  poem = """
    el poeta miró fríamente el mar
    y te cantará eternamente el pueblo
    """
  report = """
    line  count      rhyme  reading
       1  11 (10+1)  -      el po~eta miró fríamente el mar
                              synaeresis: po~eta
       2  11         -      y te cantará eternamente el pueblo

    Rhyme: --
    Lines that fit: 2 of 2
    """
  expect_report("-n 11 --rhythm --brief", poem, report)
}

test "cuando and guarda are only parted if nothing milder fits, or the poet says so"
    with scenarios {
  poem = """
    cuando te espera el pueblo
    guarda tu hermoso manto
    Triana te espera en vela
    cuando llegue la noche
    cu·ando te espera el pueblo
    """
  report = """
    line  count      rhyme  reading
       1  8          a      cuando te | espera el pueblo
                              hiatus: te | espera
       2  8          -      guarda tu | hermoso manto
                              hiatus: tu | hermoso
       3  8          -      Tri·ana te espera en vela
                              diaeresis: Tri·ana
       4  8          -      cu·ando llegue la noche
                              diaeresis: cu·ando
       5  8          a      cu·ando te espera el pueblo

    Rhyme: a---a
    Lines that fit: 5 of 5
    """
  expect_report("-n 8 --brief", poem, report)
}

test "a glide, a dip and a second -mente get their licenses, and capitals need their accents"
    with scenarios {
  poem = """
    no puedo verte y huida
    mi alma es blanca y alta
    te amaba vehementemente
    ERES LA LUZ DE MI DIA
    ERES LA LUZ DE MI DÍA
    Y DE MIS PASOS LA GUÍA
    """
  report = """
    line  count      rhyme  reading
       1  8          -      no puedo verte y | hu·ida
                              diaeresis: hu·ida
       2  8          -      mi | alma es blanca | y | alta
                              hiatus: mi | alma
                              hiatus: y | alta
       3  8          -      te amaba ve~hementemente
                              synaeresis: ve~hementemente
       4  8 (7+1)    -      ERES LA LUZ DE MI DIA
       5  8          a      ERES LA LUZ DE MI DÍA
       6  8          a      Y DE MIS PASOS LA GUÍA

    Rhyme: ----aa
    Assonance: a---aa
    Lines that fit: 6 of 6
    """
  expect_report("-n 8 --brief", poem, report)
}
