// What the command prints with --rhythm.
import server/scenarios
import ../main { expect_report }

test "with --rhythm, a line of 11 without its beats is off beat" with scenarios {
  poem = """
    No me mueve, mi Dios, para quererte
    pasas las noches del invierno oscuras
    que en la madrugada sale a la calle
    Virgen que caminas por la ciudad
    y te cantará eternamente el pueblo
    y que eternamente te cantaremos
    Madre de Dios
    """
  report = """
    line  count      rhyme  reading
       1  11         -      No me mue·ve, mi Dios, pa·ra que·rer·te
       2  11         -      pa·sas las no·ches del in·vier·no‿os·cu·ras
       3  OFF BEAT   -      que en la madrugada sale a la calle
                              off beat: it's stressed on 5 7 10, and needs 6, or 4 and 8
       4  OFF BEAT   -      Virgen que caminas por la ciudad
                              off beat: it's stressed on 1 5 10, and needs 6, or 4 and 8
       5  11         -      y te can·ta·rá‿e·ter·na·men·te‿el pue·blo
       6  OFF BEAT   -      y que eternamente te cantaremos
                              off beat: it's stressed on 3 5 10, and needs 6, or 4 and 8
       7  TOO SHORT  -      Madre de Dios
                              too short for 11: it counts 5, and at most 6 if forced

    Rhyme: -------
    Assonance: ----AA-
    Lines that fit: 3 of 7
    """
  expect_report("-n 11 --rhythm", poem, report, exit_code: 1)
}

test "with --rhythm, licenses are chosen for the beats, within the poet's marks" with scenarios {
  poem = """
    la suave mirada de una madre
    la suave mirada de | una madre
    la suave mirada de ese poeta
    tu alma llora sola en este huerto
    tu_alma llora sola en este huerto
    """
  report = """
    line  count      rhyme  reading
       1  11         A      la su·a·ve mi·ra·da de‿u·na ma·dre
                              diaeresis: su·ave
       2  OFF BEAT   A      la suave mirada de | una madre
                              off beat: it's stressed on 2 5 8 10, and needs 6, or 4 and 8
       3  11         -      la su·a·ve mi·ra·da de‿e·se po~e·ta
                              diaeresis: su·ave
                              synaeresis: po~eta
       4  11         B      tu | al·ma llo·ra so·la‿en es·te | huer·to
                              hiatus: tu | alma
       5  OFF BEAT   B      tu_alma llora sola en este huerto
                              off beat: it's stressed on 1 3 5 8 10, and needs 6, or 4 and 8

    Rhyme: AA-BB
    Lines that fit: 3 of 5
    """
  expect_report("-n 11 --rhythm", poem, report, exit_code: 1)
}

test "--rhythm leaves other lengths and halves alone" with scenarios {
  poem = """
    En una noche oscura,
    con ansias, en amores inflamada,
    La princesa no ríe, la princesa no siente;
    """
  report = """
    line  count      rhyme  reading
       1  7          -      En u·na no·che‿os·cu·ra,
       2  11         -      con an·sias, en a·mo·res in·fla·ma·da,
       3  7+7        -      La prin·ce·sa no rí·e, || la prin·ce·sa no sien·te;

    Rhyme: ---
    Lines that fit: 3 of 3
    """
  expect_report("-n 7,11,7+7 --rhythm", poem, report)
}
