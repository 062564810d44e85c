// The surveys that the tests of several commands use.

// Four villages in a line from west to east, in the order Au, Bach, Cham, Dorf.
pub const line_survey = """
  village,latitude,longitude,apple,onion,snow
  Cham,47,8.2,Bätzi|Bütschgi,Bölle,
  Au,47,8.0,Gröibschi,Zibele,schneie
  Dorf,47,8.3,Bütschgi,Bölle,schniie
  Bach,47,8.1,Gröibschi,Zibele,

  """

pub const other_survey = "village,latitude,longitude,apple\nAu,47,8,Ürbsi\n"

// Egg answered two of the five questions, and Feld one.
pub const patchy_survey = """
  village,latitude,longitude,butter,onion,milk,child,have
  Au,47.0,8.0,Anke,Zibele,Miuch,Ching,hend
  Berg,47.1,8.0,Anke,Bölle,Milch,Chind,hend
  Dorf,47.2,8.0,Anke,Zibele,Milch,,
  Egg,47.3,8.0,Anke,Zibele|Bölle,,,
  Feld,47.4,8.0,,,Miuch,,
  Hof,47.5,8.0,Putter,Bölle,Milch,Kind,

  """

// Five villages in an L, and Zug, whose longitude should be 8.45.
pub const slipped_survey = """
  village,latitude,longitude,butter,onion,milk
  Au,47.2,8.0,Anke,Zibele,Miuch
  Berg,47.1,8.0,Anke,Zibele,Milch
  Dorf,47.0,8.0,Anke,Zibele,Milch
  Egg,47.0,8.15,Anke,Bölle,Milch
  Feld,47.0,8.3,Putter,Bölle,Melch
  Zug,47.0,84.5,Schmalz,Belle,Möuch

  """

// One word has several spellings, and `?` marks a gap.
pub const spelled_survey = """
  village,latitude,longitude,butter,onion,crust
  Au,47.0,8.0,Anke,Zibele,Mürggu
  Berg,47.1,8.0,Angge|Anke,Ziibele,?
  Dorf,47.2,8.0,Aahe,Bölle|?,?
  Egg,47.3,8.0,Putter,Belle,Aahau
  Feld,47.4,8.0,Schmalz,Zibölle,Aahau

  """

// Dorf has a village on each side, and Fern is far off.
pub const cross_survey = """
  village,latitude,longitude,butter,onion,crust,child
  Au,47.10,8.00,Anke,Zibele,Mutsch,Chind
  Berg,47.00,8.16,Schmalz,Bölle,Gupf,Goof
  Dorf,47.00,8.00,Anke,Zibele|Bölle,Gupf,Chind
  Egg,46.91,8.00,Angge,Ziibele,,Chind
  Feld,47.00,7.88,Anke,Zibele,Aahau,Chind
  Fern,47.00,12.00,Putter,Zwiebel,Scherzl,Kind

  """

// Each town has two speakers, and some text was pasted with invisible characters.
pub const pasted_survey = """
  village,latitude,longitude,butter,onion ,crust
  Au,47.000,8.0,Angge,Zibele,Mutsch
  Au 2,47.001,8.0,Angge\u{200b},Zibele,Mutsch
  Berg,47.100,8.0,An\u{ad}ke,\u{200b},"Mürggu
  (old, rare)"
  Berg 2,47.101,8.0,Anke,Bölle,Gupf
  Dorf,47.200,8.0,Schmalz,Bölle,Aahau
  Dorf 2,47.201,8.0,Schmalz,Bölle,\u{feff} Aa\u{2060}hau

  """

// As a Swiss spreadsheet saves it, with a byte-order mark, semicolons and CR LF.
pub const spreadsheet_survey = """
  \u{feff}village;latitude;longitude;apple core;onion;crust\r
  Au;47.00;8.0;Gröibschi;Zibele;Mutsch\r
  Cham;47.20;8.0;Bätzi | Bütschgi;Bölle;Mutsch\r
  Berg;47.10;8.0;Gröibschi;;Mutsch\r
  Dorf;47.30;8.0;Bütschgi;Bölle;Gupf (old, rare)\r

  """

pub const example_survey: [u8] = embed "../../examples/survey.csv"
