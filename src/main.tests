// These tests run the real main on a simulated machine.
import server/scenarios { CommandResult, run_command, start_command }

const saeta = """
  # La saeta
  ¡Oh, la saeta, el cantar
  al Cristo de los gitanos,
  siempre con sangre en las manos,
  siempre por desenclavar!
  """

fn with_tool(scene: fn()) {
  scenarios.run(main, autostart: false, files: [("saeta", saeta)], scene)
}

// Gives the tool the poem on standard input.
pub fn run_on(arguments: Str, poem: [u8]) -> CommandResult {
  var outcome = CommandResult {}
  with_tool(() => { outcome = run_command(arguments, input: poem) })
  outcome
}

// `report` is all that's printed, but for its last line end.
pub fn expect_report(arguments: Str, poem: Str, report: Str, exit_code: Int = 0) {
  expect run_on(arguments, poem) == CommandResult { exit_code, stdout: "{report}\n" }
}

test "a poem that fits, from a file or from standard input" with scenarios {
  stdout = """
    line  count      rhyme  reading
       2  8 (7+1)    a      ¡Oh, la sa·e·ta,‿el can·tar
       3  8          b      al Cris·to de los gi·ta·nos,
       4  8          b      siem·pre con san·gre‿en las ma·nos,
       5  8 (7+1)    a      siem·pre por de·sen·cla·var!

    Rhyme: abba
    Lines that fit: 4 of 4

    """
  with_tool(() => {
    expect run_command("-n 8 saeta") == CommandResult { stdout }
    expect run_command(each("--length 8", "-n 8 -"), input: saeta) == CommandResult { stdout }
  })
}

test "lines that don't fit are shown as written, and the others are still counted" with scenarios {
  poem = "Virgen purísima\nreza por mi alma\n\nMadre  mía\nMadre de los Dolores\nlos 7 dolores\n"
  report = """
    line  count      rhyme  reading
       1  5 (6-1)    -      Vir·gen pu·rí·si·ma
       2  5          -      re·za por mi‿al·ma

       4  TOO SHORT  -      Madre  mía
                              too short for 5: it counts 4, and at most 4 if forced
       5  TOO LONG   -      Madre de los Dolores
                              too long for 5: it counts 7, and at least 7 if forced
       6  UNCOUNTED  ?      los 7 dolores
                              can't be counted: write the number in words

    Rhyme: -- --?
    Assonance: a- a-?
    Lines that fit: 2 of 5
    """
  expect_report("-n 5", poem, report, exit_code: 1)
}

test "an alexandrine is cut in two, and each half has its own ending" with scenarios {
  poem = """
    La princesa está triste... ¿Qué tendrá la princesa?
    Los suspiros se escapan de su boca de fresa,
    que ha perdido la risa, que ha perdido el color.
    La princesa está pálida en su silla de oro,
    mi soliloquio es plática con ese buen amigo
    Virgen del Gran Dolor, Madre del Redentor
    Y cuando llegue el día del último viaje,
    """
  report = """
    line  count      rhyme  reading
       1  7+7        A      La prin·ce·sa‿es·tá tris·te... || ¿Qué ten·drá la prin·ce·sa?
       2  7+7        A      Los sus·pi·ros se‿es·ca·pan || de su bo·ca de fre·sa,
       3  7+7        B      que‿ha per·di·do la ri·sa, || que‿ha per·di·do‿el co·lor.
       4  7+7        -      La prin·ce·sa‿es·tá pá·li·da || en su si·lla de | o·ro,
                              hiatus: de | oro
       5  7+7        -      mi so·li·lo·quio‿es plá·ti·ca || con e·se buen a·mi·go
       6  7+7        B      Vir·gen del Gran Do·lor, || Ma·dre del Re·den·tor
       7  7+7        -      Y cuan·do lle·gue‿el dí·a || del úl·ti·mo vi·a·je,
                              diaeresis: vi·aje

    Rhyme: AAB--B-
    Lines that fit: 7 of 7
    """
  expect_report("-n 7+7", poem, report)
}

test "a cut may be weak, and the poet's marks fix it or rule it out" with scenarios {
  poem = """
    y un huerto claro donde madura el limonero;
    y un huerto claro donde || madura el limonero;
    quien habla solo espera hablar a Dios un día;
    quien habla solo espera_hablar a Dios un día;
    La princesa || está triste... ¿Qué tendrá la princesa?
    mi | alma te saluda, | Señora de Sevilla
    """
  report = """
    line  count      rhyme  reading
       1  7+7        A      y‿un huer·to cla·ro don·de || ma·du·ra‿el li·mo·ne·ro;
                              weak cut: donde || madura
       2  7+7        A      y‿un huer·to cla·ro don·de || ma·du·ra‿el li·mo·ne·ro;
       3  7+7        B      quien ha·bla so·lo‿es·pe·ra || ha·blar a Dios un dí·a;
       4  NO FIT     B      quien habla solo espera_hablar a Dios un día;
                              not 7+7: it counts 5+9, cut after "solo"
       5  NO FIT     -      La princesa || está triste... ¿Qué tendrá la princesa?
                              not 7+7: it counts 4+11, cut after "princesa"
       6  7+7        -      mi | al·ma te sa·lu·da, || Se·ño·ra de Se·vi·lla

    Rhyme: AABB--
    Assonance: AABB-B
    Lines that fit: 4 of 6
    """
  expect_report("-n 7+7", poem, report, exit_code: 1)
}

test "a line with no cut that fits, or with a misplaced ||, says so" with scenarios {
  poem = """
    Los suspiros se escapan de su boquita de fresa,
    Macarena
    La princesa || no ríe, || la princesa no siente;
    la princesa persigue por el cielo de Oriente ||
    la bendijo en su trono nuestro Papa Pío XII
    """
  report = """
    line  count      rhyme  reading
       1  NO FIT     -      Los suspiros se escapan de su boquita de fresa,
                              not 7+7: it counts 7+8, cut after "escapan"
       2  NO FIT     -      Macarena
                              not 7+7: it has no place for a cut
       3  UNCOUNTED  ?      La princesa || no ríe, || la princesa no siente;
                              can't be counted: a line has one ||, between two words
       4  UNCOUNTED  ?      la princesa persigue por el cielo de Oriente ||
                              can't be counted: a line has one ||, between two words
       5  UNCOUNTED  ?      la bendijo en su trono nuestro Papa Pío XII
                              can't be counted: "XII" is a Roman numeral, so write it in words

    Rhyme: --???
    Assonance: AA???
    Lines that fit: 0 of 5
    """
  expect_report("-n 7+7", poem, report, exit_code: 1)
}

test "halves and whole lengths mix in a list, and capitals go by the total" with scenarios {
  poem = """
    Bajo tu manto me recogieron
    todos se fueron
    yo te bajara con mi cantar
    junto a la mar

    Virgen purísima, flor de Sevilla
    mi || alma brilla
    """
  report = """
    line  count      rhyme  reading
       1  5+5        A      Ba·jo tu man·to || me re·co·gie·ron
       2  5          a      to·dos se fue·ron
       3  5+5        B      yo te ba·ja·ra || con mi can·tar
       4  5 (4+1)    b      jun·to‿a la mar

       6  5+5        C      Vir·gen pu·rí·si·ma, || flor de Se·vi·lla
       7  5          c      mi | al·ma bri·lla

    Rhyme: AaBb Cc
    Lines that fit: 6 of 6
    """
  expect_report("-n 5+5,5", poem, report)
}

test "with --rhythm, a line of 11 without its beats is off beat" with scenarios {
  poem = """
    No me mueve, mi Dios, para quererte
    pasas las noches del invierno oscuras
    que en la madrugada sale a la calle
    Virgen que caminas por la ciudad
    y te cantará eternamente el pueblo
    y que eternamente te cantaremos
    Madre de Dios
    """
  report = """
    line  count      rhyme  reading
       1  11         -      No me mue·ve, mi Dios, pa·ra que·rer·te
       2  11         -      pa·sas las no·ches del in·vier·no‿os·cu·ras
       3  OFF BEAT   -      que en la madrugada sale a la calle
                              off beat: it's stressed on 5 7 10, and needs 6, or 4 and 8
       4  OFF BEAT   -      Virgen que caminas por la ciudad
                              off beat: it's stressed on 1 5 10, and needs 6, or 4 and 8
       5  11         -      y te can·ta·rá‿e·ter·na·men·te‿el pue·blo
       6  OFF BEAT   -      y que eternamente te cantaremos
                              off beat: it's stressed on 3 5 10, and needs 6, or 4 and 8
       7  TOO SHORT  -      Madre de Dios
                              too short for 11: it counts 5, and at most 6 if forced

    Rhyme: -------
    Assonance: ----AA-
    Lines that fit: 3 of 7
    """
  expect_report("-n 11 --rhythm", poem, report, exit_code: 1)
}

test "with --rhythm, licenses are chosen for the beats, within the poet's marks" with scenarios {
  poem = """
    la suave mirada de una madre
    la suave mirada de | una madre
    la suave mirada de ese poeta
    tu alma llora sola en este huerto
    tu_alma llora sola en este huerto
    """
  report = """
    line  count      rhyme  reading
       1  11         A      la su·a·ve mi·ra·da de‿u·na ma·dre
                              diaeresis: su·ave
       2  OFF BEAT   A      la suave mirada de | una madre
                              off beat: it's stressed on 2 5 8 10, and needs 6, or 4 and 8
       3  11         -      la su·a·ve mi·ra·da de‿e·se po~e·ta
                              diaeresis: su·ave
                              synaeresis: po~eta
       4  11         B      tu | al·ma llo·ra so·la‿en es·te | huer·to
                              hiatus: tu | alma
       5  OFF BEAT   B      tu_alma llora sola en este huerto
                              off beat: it's stressed on 1 3 5 8 10, and needs 6, or 4 and 8

    Rhyme: AA-BB
    Lines that fit: 3 of 5
    """
  expect_report("-n 11 --rhythm", poem, report, exit_code: 1)
}

test "--rhythm leaves other lengths and halves alone" with scenarios {
  poem = """
    En una noche oscura,
    con ansias, en amores inflamada,
    La princesa no ríe, la princesa no siente;
    """
  report = """
    line  count      rhyme  reading
       1  7          -      En u·na no·che‿os·cu·ra,
       2  11         -      con an·sias, en a·mo·res in·fla·ma·da,
       3  7+7        -      La prin·ce·sa no rí·e, || la prin·ce·sa no sien·te;

    Rhyme: ---
    Lines that fit: 3 of 3
    """
  expect_report("-n 7,11,7+7 --rhythm", poem, report)
}

test "with --brief, a reading is ordinary text, with a sign at its license" with scenarios {
  poem = """
    # A la Virgen
    Madre de la Soledad,
    mi alma te espera en vela;
    tu mirada me consuela
    y me llena de piedad.
    """
  report = """
    line  count      rhyme  reading
       2  8 (7+1)    a      Madre de la Soledad,
       3  8          b      mi | alma te espera en vela;
                              hiatus: mi | alma
       4  8          b      tu mirada me consuela
       5  8 (7+1)    a      y me llena de piedad.

    Rhyme: abba
    Lines that fit: 4 of 4
    """
  expect_report("-n 8 --brief", poem, report)
}

test "--brief shows a diaeresis, but no parting that needs no license" with scenarios {
  poem = """
    Triana cruza su puente,
    el poeta llora al verte,
    se me estremece hasta el hueso
    blanca o azul tu bandera
    """
  report = """
    line  count      rhyme  reading
       1  8          -      Tri·ana cruza su puente,
                              diaeresis: Tri·ana
       2  8          -      el poeta llora al verte,
       3  8          -      se me estremece hasta el hueso
       4  8          -      blanca o azul tu bandera

    Rhyme: ----
    Assonance: aa--
    Lines that fit: 4 of 4
    """
  expect_report("-n 8 --brief", poem, report)
}

test "--brief spaces and punctuates joined words as it does any others" with scenarios {
  poem = """
    ¡Cuántas veces el ángel me decía:
    «Alma,   asómate ahora a la ventana,
    verás con cuánto amor llamar porfía»!
    """
  report = """
    line  count      rhyme  reading
       1  11         A      ¡Cuántas veces el ángel me decía:
       2  11         -      «Alma, asómate ahora a la ventana,
       3  11         A      verás con cuánto amor llamar porfía»!

    Rhyme: A-A
    Lines that fit: 3 of 3
    """
  expect_report("-n 11 --brief", poem, report)
}

test "--brief keeps the cut between halves" with scenarios {
  poem = """
    La princesa está pálida en su silla de oro,
    y un huerto claro donde madura el limonero;
    Los suspiros se escapan de su boquita de fresa,
    """
  report = """
    line  count      rhyme  reading
       1  7+7        -      La princesa está pálida || en su silla de | oro,
                              hiatus: de | oro
       2  7+7        -      y un huerto claro donde || madura el limonero;
                              weak cut: donde || madura
       3  NO FIT     -      Los suspiros se escapan de su boquita de fresa,
                              not 7+7: it counts 7+8, cut after "escapan"

    Rhyme: ---
    Lines that fit: 2 of 3
    """
  expect_report("-n 7+7 --brief", poem, report, exit_code: 1)
}

test "--brief shows the licenses that --rhythm chose" with scenarios {
  poem = """
    pasas las noches del invierno oscuras
    la suave mirada de ese poeta
    que en la madrugada sale a la calle
    """
  report = """
    line  count      rhyme  reading
       1  11         -      pasas las noches del invierno oscuras
       2  11         -      la su·ave mirada de ese po~eta
                              diaeresis: su·ave
                              synaeresis: po~eta
       3  OFF BEAT   -      que en la madrugada sale a la calle
                              off beat: it's stressed on 5 7 10, and needs 6, or 4 and 8

    Rhyme: ---
    Lines that fit: 2 of 3
    """
  expect_report("-n 11 --rhythm --brief", poem, report, exit_code: 1)
}

test "--brief leaves the rhymes, and the lines that don't fit, as they are" with scenarios {
  poem = """
    va cargando con su cruz
    mi Padre y Señor Jesús
    que_echa flores
    con su·ave y eterna piedad de madre
    desde el siglo XVI
    """
  report = """
    line  count      rhyme  reading
       1  8 (7+1)    a      va cargando con su cruz
       2  8 (7+1)    a      mi Padre y Señor Jesús
       3  TOO SHORT  -      que_echa flores
                              too short for 8: it counts 4, and at most 4 if forced
       4  TOO LONG   -      con su·ave y eterna piedad de madre
                              too long for 8: it counts 12, and at least 12 if forced
       5  UNCOUNTED  ?      desde el siglo XVI
                              can't be counted: "XVI" is a Roman numeral, so write it in words

    Rhyme: aa--?
    Lines that fit: 2 of 5
    """
  expect_report("-n 8 --seseo --brief", poem, report, exit_code: 1)
}

test "--brief shows a forced join" with scenarios {
  poem = "me duele mi hueso\n"
  report = """
    line  count      rhyme  reading
       1  5          -      me duele mi‿hueso
                              forced join: mi‿hueso

    Rhyme: -
    Lines that fit: 1 of 1
    """
  expect_report("-n 5 --brief", poem, report)
}

test "a synaeresis before -mente weighs what it would without that ending" with scenarios {
  poem = """
    el poeta miró fríamente el mar
    el poeta miró fría nieve y mar
    miró fríamente la luz del altar
    """
  report = """
    line  count      rhyme  reading
       1  11 (10+1)  A      el po~eta miró fríamente el mar
                              synaeresis: po~eta
       2  11 (10+1)  A      el po~eta miró fría nieve y mar
                              synaeresis: po~eta
       3  11 (10+1)  A      miró frí~amente la luz del altar
                              synaeresis: frí~amente

    Rhyme: AAA
    Lines that fit: 3 of 3
    """
  expect_report("-n 11 --brief", poem, report)
}

test "a hiatus or a diaeresis is milder at the stress before -mente" with scenarios {
  poem = """
    te amaba íntimamente
    yo te amaba hondamente
    te amaba suavemente
    te amaba eternamente
    """
  report = """
    line  count      rhyme  reading
       1  8          a      te amaba | íntimamente
                              hiatus: amaba | íntimamente
       2  8          a      yo te amaba | hondamente
                              hiatus: amaba | hondamente
       3  8          a      te amaba su·avemente
                              diaeresis: su·avemente
       4  8          a      te | amaba eternamente
                              hiatus: te | amaba

    Rhyme: aaaa
    Lines that fit: 4 of 4
    """
  expect_report("-n 8 --brief", poem, report)
}

test "--rhythm weighs a word in -mente in the same way" with scenarios {
  poem = """
    el poeta miró fríamente el mar
    y te cantará eternamente el pueblo
    """
  report = """
    line  count      rhyme  reading
       1  11 (10+1)  -      el po~eta miró fríamente el mar
                              synaeresis: po~eta
       2  11         -      y te cantará eternamente el pueblo

    Rhyme: --
    Lines that fit: 2 of 2
    """
  expect_report("-n 11 --rhythm --brief", poem, report)
}

test "cuando and guarda are only parted if nothing milder fits, or the poet says so"
    with scenarios {
  poem = """
    cuando te espera el pueblo
    guarda tu hermoso manto
    Triana te espera en vela
    cuando llegue la noche
    cu·ando te espera el pueblo
    """
  report = """
    line  count      rhyme  reading
       1  8          a      cuando te | espera el pueblo
                              hiatus: te | espera
       2  8          -      guarda tu | hermoso manto
                              hiatus: tu | hermoso
       3  8          -      Tri·ana te espera en vela
                              diaeresis: Tri·ana
       4  8          -      cu·ando llegue la noche
                              diaeresis: cu·ando
       5  8          a      cu·ando te espera el pueblo

    Rhyme: a---a
    Lines that fit: 5 of 5
    """
  expect_report("-n 8 --brief", poem, report)
}

test "a y before hüir or hu·ir is a glide, but not before huir" with scenarios {
  poem = """
    ya no puedo verte y hüir
    no puedo verte y hüir
    no puedo verte y hu·ir
    ya no puedo verte y huir
    """
  report = """
    line  count      rhyme  reading
       1  8 (7+1)    a      ya no pue·do ver·te‿y‿hü·ir
                              forced join: verte‿y
       2  8 (7+1)    a      no pue·do ver·te | y‿hü·ir
       3  8 (7+1)    a      no pue·do ver·te | y‿hu·ir
       4  8 (7+1)    a      ya no pue·do ver·te‿y | huir

    Rhyme: aaaa
    Lines that fit: 4 of 4
    """
  expect_report("-n 8", poem, report)
}

test "a break beside the silent u of gu or qu isn't counted, but others among consonants are"
    with scenarios {
  poem = """
    cuando llegu·e la mañana
    aq·uí te espera Triana
    cuando lle·gue la mañana
    ruega por nos·otros, Madre
    te canto con vergü·enza
    """
  report = """
    line  count      rhyme  reading
       1  UNCOUNTED  ?      cuando llegu·e la mañana
                              can't be counted: the separation in "llegu·e" isn't between two syllables
       2  UNCOUNTED  ?      aq·uí te espera Triana
                              can't be counted: the separation in "aq·uí" isn't between two syllables
       3  8          -      cuan·do lle·gue la ma·ña·na
       4  8          -      rue·ga por nos·o·tros, Ma·dre
       5  8          -      te can·to con ver·gü·en·za

    Rhyme: ??---
    Lines that fit: 3 of 5
    """
  expect_report("-n 8", poem, report, exit_code: 1)
}

test "a poem can't send commands to the terminal" with scenarios {
  output = run_on("-n 8", "sol\t\u{1b}[2J").stdout
  expect output.contains("sol\t\u{fffd}[2J") and not output.contains("\u{1b}")
}

fn refusal(message: Str) -> CommandResult {
  CommandResult { exit_code: 2, stderr: "verso: {message}\n" }
}

test "input that isn't a poem is refused" with scenarios {
  with_tool(() => {
    expect run_command("-n 8 x") == refusal("\"x\": no such file or folder")
    expect run_command("-n 8", input: "# Título\n\n") == refusal("there are no lines of verse")
    expect run_command("-n 8", input: ['d', 0xed, 'a'])
      == refusal("the poem has to be saved as UTF-8 text")
  })
}

test "the length is required, and is at least 1" with scenarios {
  with_tool(() => {
    refused = run_command(each("saeta", "-n 0 saeta", "-n ocho saeta"))
    expect refused.exit_code == 2 and refused.stdout == "" and refused.stderr.contains("--length")
  })
}

test "a length has at most two halves, each from 1 up" with scenarios {
  refused = run_on("-n {each("7+7+7", "7+", "+7", "7+0")}", "La princesa no ríe\n")
  expect refused.exit_code == 2 and refused.stdout == "" and refused.stderr.contains("--length")
}

test "halves of the greatest length don't overflow" with scenarios {
  most = Int.max_value()
  outcome = run_on("-n {most}+{most}", "el sol\nun sol\n")
  expect outcome.exit_code == 1 and outcome.stdout.contains("\nRhyme: AA\n")
}

test "a reader that goes away ends the tool with 141" with scenarios {
  with_tool(() => {
    process = start_command("-n 8 saeta")
    process.close_output()
    expect process.wait_for_exit(1m) == 141
  })
}
