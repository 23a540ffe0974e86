// What the command prints with --brief.
import server/scenarios
import ../main { expect_report }

test "with --brief, a reading is ordinary text, with a sign at its license" with scenarios {
  poem = """
    # A la Virgen
    Madre de la Soledad,
    mi alma te espera en vela;
    tu mirada me consuela
    y me llena de piedad.
    """
  report = """
    line  count      rhyme  reading
       2  8 (7+1)    a      Madre de la Soledad,
       3  8          b      mi | alma te espera en vela;
                              hiatus: mi | alma
       4  8          b      tu mirada me consuela
       5  8 (7+1)    a      y me llena de piedad.

    Rhyme: abba
    Lines that fit: 4 of 4
    """
  expect_report("-n 8 --brief", poem, report)
}

test "--brief shows a diaeresis, but no parting that needs no license" with scenarios {
  poem = """
    Triana cruza su puente,
    el poeta llora al verte,
    se me estremece hasta el hueso
    blanca o azul tu bandera
    """
  report = """
    line  count      rhyme  reading
       1  8          -      Tri·ana cruza su puente,
                              diaeresis: Tri·ana
       2  8          -      el poeta llora al verte,
       3  8          -      se me estremece hasta el hueso
       4  8          -      blanca o azul tu bandera

    Rhyme: ----
    Assonance: aa--
    Lines that fit: 4 of 4
    """
  expect_report("-n 8 --brief", poem, report)
}

test "--brief shows a forced join" with scenarios {
  poem = "me duele mi hueso\n"
  report = """
    line  count      rhyme  reading
       1  5          -      me duele mi‿hueso
                              forced join: mi‿hueso

    Rhyme: -
    Lines that fit: 1 of 1
    """
  expect_report("-n 5 --brief", poem, report)
}

test "--brief spaces and punctuates joined words as it does any others" with scenarios {
  poem = """
    ¡Cuántas veces el ángel me decía:
    «Alma,   asómate ahora a la ventana,
    verás con cuánto amor llamar porfía»!
    """
  report = """
    line  count      rhyme  reading
       1  11         A      ¡Cuántas veces el ángel me decía:
       2  11         -      «Alma, asómate ahora a la ventana,
       3  11         A      verás con cuánto amor llamar porfía»!

    Rhyme: A-A
    Lines that fit: 3 of 3
    """
  expect_report("-n 11 --brief", poem, report)
}

test "--brief keeps the cut between halves" with scenarios {
  poem = """
    La princesa está pálida en su silla de oro,
    y un huerto claro donde madura el limonero;
    Los suspiros se escapan de su boquita de fresa,
    """
  report = """
    line  count      rhyme  reading
       1  7+7        -      La princesa está pálida || en su silla de | oro,
                              hiatus: de | oro
       2  7+7        -      y un huerto claro donde || madura el limonero;
                              weak cut: donde || madura
       3  NO FIT     -      Los suspiros se escapan de su boquita de fresa,
                              not 7+7: it counts 7+8, cut after "escapan"

    Rhyme: ---
    Lines that fit: 2 of 3
    """
  expect_report("-n 7+7 --brief", poem, report, exit_code: 1)
}

test "--brief shows the licenses that --rhythm chose" with scenarios {
  poem = """
    pasas las noches del invierno oscuras
    la suave mirada de ese poeta
    que en la madrugada sale a la calle
    """
  report = """
    line  count      rhyme  reading
       1  11         -      pasas las noches del invierno oscuras
       2  11         -      la su·ave mirada de ese po~eta
                              diaeresis: su·ave
                              synaeresis: po~eta
       3  OFF BEAT   -      que en la madrugada sale a la calle
                              off beat: it's stressed on 5 7 10, and needs 6, or 4 and 8

    Rhyme: ---
    Lines that fit: 2 of 3
    """
  expect_report("-n 11 --rhythm --brief", poem, report, exit_code: 1)
}

test "--brief leaves the rhymes, and the lines that don't fit, as they are" with scenarios {
  poem = """
    va cargando con su cruz
    mi Padre y Señor Jesús
    que_echa flores
    con su·ave y eterna piedad de madre
    desde el siglo XVI
    """
  report = """
    line  count      rhyme  reading
       1  8 (7+1)    a      va cargando con su cruz
       2  8 (7+1)    a      mi Padre y Señor Jesús
       3  TOO SHORT  -      que_echa flores
                              too short for 8: it counts 4, and at most 4 if forced
       4  TOO LONG   -      con su·ave y eterna piedad de madre
                              too long for 8: it counts 12, and at least 12 if forced
       5  UNCOUNTED  ?      desde el siglo XVI
                              can't be counted: "XVI" is a Roman numeral, so write it in words

    Rhyme: aa--?
    Lines that fit: 2 of 5
    """
  expect_report("-n 8 --seseo --brief", poem, report, exit_code: 1)
}

test "--brief keeps just those of the poet's marks that the line needs" with scenarios {
  poem = """
    la hiedra del muro
    la_hiedra del muro
    | el po~eta, | ¡ci~elo! |
    y sub·rayar
    y mi_alma canta
    """
  report = """
    line  count      rhyme  reading
       1  TOO LONG   a      la hiedra del muro
                              too long for 5: it counts 6, and at least 6 if forced
       2  5          a      la‿hiedra del muro
       3  5          -      | el po~eta, | ¡ci~elo! |
       4  5 (4+1)    -      y subrayar
       5  5          -      y mi alma canta

    Rhyme: aa---
    Lines that fit: 4 of 5
    """
  expect_report("-n 5 --brief", poem, report, exit_code: 1)
}
