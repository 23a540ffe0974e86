// The rhyme letters and patterns that the command prints.
import server/scenarios
import ../main { expect_report, run_on }

const sonnet = """
  No me mueve, mi Dios, para quererte
  el cielo que me tienes prometido,
  ni me mueve el infierno tan temido
  para dejar por eso de ofenderte.

  Tú me mueves, Señor, muéveme el verte
  clavado en una cruz y escarnecido,
  muéveme ver tu cuerpo tan herido,
  muévenme tus afrentas y tu muerte.

  Muéveme, en fin, tu amor, y en tal manera,
  que aunque no hubiera cielo, yo te amara,
  y aunque no hubiera infierno, te temiera.

  No me tienes que dar porque te quiera,
  pues aunque lo que espero no esperara,
  lo mismo que te quiero te quisiera.
  """

test "a sonnet needs no license, and its rhymes carry across stanzas" with scenarios {
  output = run_on("-n 11", sonnet).stdout
  expect output.ends_with("\nRhyme: ABBA ABBA CDC CDC\nLines that fit: 14 of 14\n")
  expect not output.contains("hiatus") and not output.contains("aeresis")
}

const ballad = """
  Que por mayo era, por mayo,
  cuando hace la calor,
  cuando los trigos encañan
  y están los campos en flor,
  cuando canta la calandria
  y responde el ruiseñor,
  cuando los enamorados
  van a servir al amor;
  sino yo, triste, cuitado,
  que vivo en esta prisión;
  """

test "a ballad's assonance is shown beside its full rhymes" with scenarios {
  output = run_on("-n 8", ballad).stdout
  expect output.contains("cuan·do | ha·ce la ca·lor,\n")
  expect output.ends_with("\nRhyme: -a-a-a-a--\nAssonance: abcbcbabab\nLines that fit: 10 of 10\n")
}

test "a lira has lines of two lengths, and the long ones get capitals" with scenarios {
  poem = """
    ¡Qué descansada vida
    la del que huye el mundanal rüido,
    y sigue la escondida
    senda por donde han ido
    los pocos sabios que en el mundo han sido!
    """
  output = run_on("-n 7,11,7,7,11", poem).stdout
  expect output.contains("   1  7          a      ¡Qué des·can·sa·da vi·da\n")
  expect output.contains("   2  11         B      la del que | hu·ye‿el mun·da·nal rü·i·do,\n")
  expect output.ends_with("\nRhyme: aBabB\nLines that fit: 5 of 5\n")
}

test "b rhymes with v, j with a soft g, and ll with y, in a poem whose lines end in CR LF"
    with scenarios {
  poem = """
    sólo tu pueblo lo sabe
    cuando te saluda el ave

    la mano que borda y teje
    es la que más nos protege
    vas pasando por mi calle
    aunque la banda no ensaye
    """
  report = """
    line  count      rhyme  reading
       1  8          a      sólo tu pueblo lo sabe
       2  8          a      cuando te saluda el ave

       4  8          b      la mano que borda y teje
       5  8          b      es la que más nos protege
       6  8          c      vas pasando por mi calle
       7  8          c      aunque la banda no ensaye

    Rhyme: aa bbcc
    Assonance: aa bbaa
    Lines that fit: 6 of 6
    """
  expect_report("-n 8 --brief", poem.replace("\n", "\r\n") + "\r\n", report)
}

test "aleluïa rhymes with tuya, as aleluia does" with scenarios {
  poem = """
    cantemos el aleluïa
    que toda la gloria es tuya
    cantemos el aleluia
    """
  report = """
    line  count      rhyme  reading
       1  8 (9-1)    a      can·te·mos el a·le·lu·ï·a
       2  8          a      que to·da la glo·ria‿es tu·ya
       3  8          a      can·te·mos el a·le·lu·ia

    Rhyme: aaa
    Lines that fit: 3 of 3
    """
  expect_report("-n 8", poem, report)
}

test "cruz rhymes fully with Jesús only with --seseo" with scenarios {
  expect run_on("-n 3", "la cruz\nJesús").stdout.contains("Rhyme: --\nAssonance: aa\n")
  expect run_on("-n 3 --seseo", "la cruz\nJesús").stdout.contains("Rhyme: aa\nLines")
}

test "with --seseo, fasces rhymes with haces, and Piscis with crisis" with scenarios {
  poem = """
    lleva el romano sus fasces
    y tú, Señor, nada haces
    nació en el signo de Piscis
    en un tiempo de gran crisis
    """
  report = """
    line  count      rhyme  reading
       1  8          a      lle·va‿el ro·ma·no sus fas·ces
       2  8          a      y tú, Se·ñor, na·da | ha·ces
                              hiatus: nada | haces
       3  8          b      na·ció‿en el sig·no de Pis·cis
       4  8          b      en un tiem·po de gran cri·sis

    Rhyme: aabb
    Lines that fit: 4 of 4
    """
  expect_report("-n 8 --seseo", poem, report)
}

test "without --seseo, fasces is only assonant with haces" with scenarios {
  poem = """
    lleva el romano sus fasces
    y tú, Señor, nada haces
    """
  report = """
    line  count      rhyme  reading
       1  8          -      lle·va‿el ro·ma·no sus fas·ces
       2  8          -      y tú, Se·ñor, na·da | ha·ces
                              hiatus: nada | haces

    Rhyme: --
    Assonance: aa
    Lines that fit: 2 of 2
    """
  expect_report("-n 8", poem, report)
}

// Lines of two syllables, with the rhyme and the assonance that each belongs to.
table Sample | text: Str      | full: Str | vowels: Str | fits: Bool {
  cielo      | "cielo"        | "elo"     | "eo"        | true
  suelo      | "por el suelo" | "elo"     | "eo"        | false
  beso       | "beso"         | "eso"     | "eo"        | true
  sabe       | "sabe"         | "abe"     | "ae"        | true
  ave        | "¡Ave!"        | "abe"     | "ae"        | true
  sol        | "sol"          | "ol"      | "o"         | true
  uncounted  | "7 cielo"      | ""        | ""          | false
}

type Stanza = List<Sample> where 1 <= it.size <= 4
type Stanzas = List<Stanza> where 1 <= it.size <= 3

// Letters the sounds that come more than once, in the order that they first come.
fn letter_for(sound: Str, sounds: [Text]) -> Text {
  if sound == "" { return "?" }
  var shared = List<Text>()
  for other in sounds {
    if other != "" and sounds.count(same => same == other) > 1 { shared.push_unique(other) }
  }

  at = shared.find_where(other => other == sound) else return "-"
  "abcdefgh"[at..at + 1]
}

fn pattern_for(stanzas: Stanzas, sound_of: fn(Sample) -> Text) -> Text {
  sounds = stanzas.flat_map(stanza => stanza.map(sample => sound_of(sample)))
  stanzas
    .map(stanza => stanza.map(sample => letter_for(sound_of(sample), sounds)).join(""))
    .join(" ")
}

test "the report's letters, total and exit code agree with a plain model" (stanzas: Stanzas)
    with scenarios {
  samples = stanzas.flat_map(stanza => stanza)
  poem = stanzas.map(stanza => stanza.map(sample => "{sample.text}\n").join("")).join("\n")
  rhymes = pattern_for(stanzas, sample => sample.full)
  assonances = pattern_for(stanzas, sample => sample.vowels)
  fitting = samples.count(sample => sample.fits)
  var summary = "\n\nRhyme: {rhymes}\n"
  if assonances != rhymes { summary.add("Assonance: {assonances}\n") }
  summary.add("Lines that fit: {fitting} of {samples.size}\n")

  outcome = run_on("-n 2", poem)
  expect outcome.stdout.ends_with(summary)
  expect outcome.exit_code == if fitting == samples.size { 0 } else { 1 }

  rows = outcome.stdout.lines().filter(row => row.first_bytes(4).trim().to_int() is not none)
  expect rows.map(row => row[17..22].trim()).join("") == rhymes.replace(" ", "")
}
