// These tests run the real main on a simulated machine.
import csv
import random
import server/scenarios { CommandResult, run_command }
import ./commands/surveys { example_survey, line_survey, pasted_survey, spelled_survey }
import ./commands/types_files {
  Rule, by_hand, example_types, letters, pasted_types, with_random_types, with_types, write_types,
}
import ./samples { Sample }

// Runs a test's commands on a machine where survey.csv has this text, and `atlas` is its index.
pub fn with_atlas(text: Str, scene: fn()) {
  scenarios.run(main, autostart: false, files: [("survey.csv", text.bytes)], () => {
    expect run_command("build survey.csv --out atlas").exit_code == 0
    scene()
  })
}

pub fn index_bytes() -> List<u8> {
  scenarios.read_file_bytes("atlas") else panic("it was built")
}

pub fn printed(lines: [Str]) -> CommandResult { CommandResult { stdout: lines.join("\n") + "\n" } }

pub fn refused(message: Str) -> CommandResult {
  CommandResult { exit_code: 1, stderr: "dialectmap: {message}\n" }
}

// Returns the words of each line that a ranking prints under its heading.
pub fn listed(result: CommandResult) -> List<List<Text>> {
  expect result.exit_code == 0
  result.stdout.lines()[1..].map(line => line.words().map(word => copy word))
}

// The same, for a command that has nothing to warn of.
pub fn ranking(command: Str, input: Str = "") -> List<List<Text>> {
  result = run_command(command, input: input)
  expect result.stderr == ""
  listed(result)
}

pub fn warnings(messages: [Str]) -> Text {
  messages.map(message => "dialectmap: warning: {message}\n").join("")
}

pub fn warned(messages: [Str], lines: [Str]) -> CommandResult {
  CommandResult { ..printed(lines), stderr: warnings(messages) }
}

pub fn line_widths(drawn: CommandResult) -> List<Text> {
  expect drawn.exit_code == 0
  drawn.stdout.split_text("stroke-width='").list()[1..].map(rest => copy rest.cut('\'').0)
}

test "a form's spaces and the encoding of its accents don't matter, but case does" with scenarios {
  with_atlas(line_survey, () => {
    for form in ["Bu\u{308}tschgi", " Bütschgi\u{a0}"] {
      expect run_command("where atlas apple '{form}'")
        == printed(["Bütschgi: 2 villages", "  Cham, Dorf"])
      scenarios.write_file("visitor.csv", "question,answer\napple,{form}\n")
      expect run_command("place atlas visitor.csv --top 1")
        == printed(["village   alike  agree  differ", "Cham     100.0%      1       0"])
    }

    expect run_command("where atlas apple bütschgi")
      == refused("no village says \"bütschgi\" for \"apple\"")
  })
}

test "a village or a question has to be named in full, and in its own case" with scenarios {
  with_atlas(line_survey, () => {
    for name in ["Cha", "cham", "Ch am", "Cham\u{200c}", " ", ""] {
      expect run_command("show atlas '{name}'") == refused("there's no village \"{name}\"")
      expect run_command("boundaries atlas --village '{name}'")
        == refused("there's no village \"{name}\"")
    }

    for name in ["app", "Apple", "ap ple", "apple\u{200c}", " ", ""] {
      expect run_command("where atlas '{name}'") == refused("there's no question \"{name}\"")
    }
  })
}

test "a village is found by its name as it's typed, whose umlaut is one character" with scenarios {
  marked = "village,latitude,longitude,q\nZu\u{308}rich,47,8,x\n"
  with_atlas(marked, () => {
    expect run_command("show atlas Zürich") == printed(["question,answer", "q,x"])
  })
}

// Ways to encode one name, whose u has an umlaut and a dot below.
const spellings: List<Text> = [
  "B\u{1ee5}\u{308}el",
  "B\u{fc}\u{323}el",
  "Bu\u{323}\u{308}el",
  "Bu\u{308}\u{323}el",
]

test "wherever a name is given, the encoding of its accents doesn't matter" with scenarios {
  written = each(spellings)
  text = "village,latitude,longitude,Buel,{written}\nBuel,47,8,a,b\n{written},47,9,c,d\n"
  with_atlas(text, () => {
    expect run_command("export atlas") == CommandResult { stdout: text }
    for typed in spellings {
      expect run_command("show atlas {typed}")
        == printed(["question,answer", "Buel,c", "{written},d"])
      expect ranking("boundaries atlas --village {typed}").map(words => words[0]) == [written]
      expect run_command("boundaries atlas --village {typed} --reach 1")
        == printed(["{written} has no neighbor."])
      expect run_command("where atlas {typed} d") == printed(["d: 1 village", "  {written}"])
      expect run_command("draw atlas -q {typed}").stdout.contains(">d (1)<")
      expect ranking("place atlas - --top 1", "question,answer\n{typed},d\n")
        == [[written, "100.0%", "1", "0"]]
      expect run_command("place atlas -", input: "question,answer\n{written},d\n{typed},b\n")
        == refused("standard input, line 3: \"{typed}\" is there twice")
    }
  })
}

test "forms prints a types file, for every question or for one" with scenarios {
  with_atlas(spelled_survey, () => {
    expect run_command("forms atlas") == printed([
      "question,form,type",
      "butter,Anke,Anke",
      "butter,Aahe,Aahe",
      "butter,Angge,Angge",
      "butter,Putter,Putter",
      "butter,Schmalz,Schmalz",
      "onion,?,?",
      "onion,Belle,Belle",
      "onion,Bölle,Bölle",
      "onion,Zibele,Zibele",
      "onion,Zibölle,Zibölle",
      "onion,Ziibele,Ziibele",
      "crust,?,?",
      "crust,Aahau,Aahau",
      "crust,Mürggu,Mürggu",
    ])

    expect run_command("forms atlas crust")
      == printed(["question,form,type", "crust,?,?", "crust,Aahau,Aahau", "crust,Mürggu,Mürggu"])
    expect run_command("forms atlas pear") == refused("there's no question \"pear\"")
  })
}

test "forms quotes as export does, and has no row for a question that nobody answered"
    with scenarios {
  text = "village,latitude,longitude,\"q,r\",none\nA,47,8,\" =a\u{308} |x\"\"\ny\",|\n"
  with_atlas(text, () => {
    expect run_command("forms atlas")
      == printed(["question,form,type", `"q,r",=ä,=ä`, "\"q,r\",\"x\"\"\ny\",\"x\"\"\ny\""])
    expect run_command("forms atlas none") == printed(["question,form,type"])
  })
}

test "questions lists types, with the stored numbers of runs" with scenarios {
  with_types(() => {
    expect run_command("questions atlas --types types.csv") == printed([
      "question  runs  forms",
      "butter       5  Anke, Putter, Schmalz",
      "onion        5  Bölle, Zibele",
      "crust        3  Aahau, Mürggu",
    ])
  })
}

test "boundaries and the maps go by types" with scenarios {
  with_types(() => {
    expect run_command("boundaries atlas --types types.csv") == printed([
      "village  neighbor    km  unlike  differ  agree",
      "Berg     Dorf      11.1   50.0%       1      1",
      "Dorf     Egg       11.1   50.0%       1      1",
      "Egg      Feld      11.1   33.3%       1      2",
      "Au       Berg      11.1    0.0%       0      2",
    ])

    expect line_widths(run_command("draw atlas --types types.csv")) == ["2.67", "6.00", "6.00"]
    of_onion = run_command("draw atlas -q onion --types types.csv")
    expect line_widths(of_onion) == ["6.00"]
    expect of_onion.stdout.contains(">Bölle (3)<") and not of_onion.stdout.contains("Belle")
  })
}

test "the example types file groups the example survey by word" with scenarios {
  with_atlas(example_survey.utf8_lossy(), () => {
    scenarios.write_file("types.csv", example_types)
    for (options, unlike) in [("", "40.0%"), ("--types types.csv", "0.0%")] {
      pairs = ranking("boundaries atlas --top 99 {options}")
      expect pairs.any(words => words[..4] == ["Basel", "Liestal", "13.8", unlike])
    }
  })
}

test "a bad types file is refused, with no result" with scenarios {
  command = each(
    "questions atlas",
    "boundaries atlas",
    "boundaries atlas --village Au",
    "draw atlas",
    "draw atlas -q onion",
    "place atlas -",
    "where atlas onion",
  )
  with_types(() => {
    twice = "question,form,type\n,?,\nbutter,Angge,Anke\ncrust,Aahau|?,Aahau\n"
    scenarios.write_file("twice.csv", twice)
    scenarios.write_file("latin1.csv", [u8(0xfc)])
    for (file, message) in [
      ("twice.csv", "twice.csv, line 4: line 2 already covers \"?\""),
      ("latin1.csv", "latin1.csv isn't UTF-8 text"),
      ("none.csv", "\"none.csv\": no such file or folder"),
    ] {
      expect run_command("{command} --types {file}", input: "question,answer\nonion,x\n")
        == refused(message)
    }
  })
}

test "the other commands don't take --types" with scenarios {
  command =
    each("build survey.csv -o atlas", "export atlas", "show atlas Au", "chain atlas", "forms atlas")
  with_types(() => {
    result = run_command("{command} --types types.csv")
    expect result.exit_code == 2 and result.stdout == "" and result.stderr.contains("--types")
  })
}

// What `where` adds to a type's heading, given the question's forms in their order.
fn brackets_by_hand(rules: [Rule], question: Str, forms: [Text], name: Str) -> Text {
  gathered = forms.filter(form => by_hand(rules, question, form).contains(name))
  if gathered == [name] { "" } else { " ({gathered.join(", ")})" }
}

// The same result, but a form that no village says is called a type.
fn worded_for_types(result: CommandResult) -> CommandResult {
  CommandResult { ..result, stderr: result.stderr.replace("village says", "village has the type") }
}

// Returns each question's line from `questions`, as its name, its runs and its forms.
fn question_lines(command: Str) -> List<List<Text>> {
  ranking(command).map(words => words.map(word => word.replace(",", "")))
}

test "types give what replacing each form by hand does, on the same chain" (
  sample: Sample,
  seed: u32,
) with scenarios {
  with_random_types(sample.patchy_csv(), seed, (atlas, rules) => {
    given = survey.parse(sample.patchy_csv())
    columns = given.columns.map(column => survey.Column {
      ..column,
      answers: column.answers.map(cell => by_hand(rules, column.question, cell)),
    })

    edited = survey.parse(Survey { ..given, columns }.to_csv())
    scenarios.write_file("edited", Index(edited, atlas.chain).encode())

    var rng = random.new(seed)
    var visitor = "question,answer\n", edited_visitor = "question,answer\n"
    for question in atlas.questions {
      cell = letters.filter(_ => rng.below(3) == 0).join("|")
      visitor.add("{question.name},{cell}\n")
      edited_visitor.add("{question.name},{by_hand(rules, question.name, cell)}\n")
    }

    for (command, options) in [
      ("boundaries", "--top 99"),
      ("boundaries", "--min-compared 2"),
      ("boundaries", "--village v0"),
      ("place", "- --top 99"),
      ("place", "- --min-compared 2"),
      ("draw", ""),
      ("draw", "-q q1"),
    ] {
      expected = run_command("{command} edited {options}", input: edited_visitor)
      expect expected.exit_code == 0
      expect run_command("{command} atlas {options} --types types.csv", input: visitor)
        == worded_for_types(expected)
    }

    plain = question_lines("questions atlas")
    retyped = question_lines("questions edited")
    expect question_lines("questions atlas --types types.csv")
      == List.filled_by(plain.size, at => plain[at][..2] + retyped[at][2..])

    for wanted in ["", "a", "'T|b'"] {
      expected = run_command("where edited q1 {wanted}")
      lines = expected.stdout.lines().map(line => {
        (name, some(_)) = line.cut(':') else return "{line}\n"
        "{line}{brackets_by_hand(rules, "q1", plain[1][2..], name)}\n"
      })

      expect run_command("where atlas q1 {wanted} --types types.csv")
        == CommandResult { ..worded_for_types(expected), stdout: lines.join("") }
    }
  })
}

// What CSV, the splitting of a cell or the encoding of an accent might trip on.
const odd_chars = "aä\u{308}\u{338}| \u{a0}\u{2000}\u{feff}\u{200b}\u{ad}\u{2060},;\t\"\r\n\u{0}='"

fn odd_text(edit rng: random.Rng) -> Text {
  chars = odd_chars.char_list()
  List.filled_by(rng.below(6), _ => "{chars[rng.below(chars.size)]}").join("")
}

test "what forms prints is accepted by --types, and changes no result" (seed: u32, any_cell: Text)
    with scenarios {
  var rng = random.new(seed), writer = csv.Writer.for_programs(',')
  odd_name = "{odd_text(edit rng)}x{odd_text(edit rng)}"

  // With these unanswered questions, the header has more separators than any cell.
  spare = List.filled_by(1 + any_cell.bytes.count(byte => byte is ',' | ';' | '\t'), at => "s{at}")
  headings: List<Text> = ["village", "latitude", "longitude", "q", odd_name, "r"]
  writer.write_row(headings + spare)
  for row in 0..4 {
    var cells: List<Text> = ["v{row}", "47", "{row}"]
    cells.extend([odd_text(edit rng), odd_text(edit rng), "{any_cell}{odd_text(edit rng)}"])
    cells.grow_by(spare.size, "")
    writer.write_row(cells)
  }

  with_atlas(writer.take_text(), () => {
    scenarios.write_file("types.csv", run_command("forms atlas").stdout)
    visitor = run_command("show atlas v0").stdout
    for command in [
      "questions atlas",
      "where atlas q",
      "boundaries atlas",
      "place atlas -",
      "draw atlas",
      "draw atlas -q q",
    ] {
      expected = run_command(command, input: visitor)
      expect expected.exit_code == 0
      expect run_command("{command} --types types.csv", input: visitor) == expected
    }
  })
}

// The text itself has quotes around a cell that begins with U+FEFF.
fn exported_cells() -> List<List<Text>> {
  result = run_command("export atlas")
  expect result.exit_code == 0 and result.stderr == ""
  csv.rows(result.stdout, ',')
}

test "forms that look the same match, and still read back as written" with scenarios {
  with_atlas(pasted_survey, () => {
    scenarios.write_file("types.csv", pasted_types)
    expect run_command("where atlas butter --types types.csv") == printed([
      "Anke: 4 villages (Angge, Anke)",
      "  Au, Au 2, Berg, Berg 2",
      "Schmalz: 2 villages",
      "  Dorf, Dorf 2",
    ])

    expect run_command("boundaries atlas") == warned(
      ["the map falls into 3 separate groups (see --reach)"],
      [
        "village  neighbor   km  unlike  differ  agree",
        "Berg     Berg 2    0.1   50.0%       1      1",
        "Au       Au 2      0.1    0.0%       0      3",
        "Dorf     Dorf 2    0.1    0.0%       0      3",
      ],
    )

    expect exported_cells() == csv.rows(pasted_survey, ',')
  })
}

test "names that look the same are one name" with scenarios {
  with_atlas(pasted_survey, () => {
    expect run_command("where atlas onion") == printed([
      "Bölle: 3 villages",
      "  Berg 2, Dorf, Dorf 2",
      "Zibele: 2 villages",
      "  Au, Au 2",
    ])

    twice = "village,latitude,longitude,butter\nWil,47.46,9.04,Putter\nWil ,47.60,8.51,Anke\n"
    scenarios.write_file("twice.csv", twice)
    expect run_command("build twice.csv --out other")
      == refused("twice.csv, line 3: there's already a village \"Wil \"")
  })
}

const unseen: List<Text> = ["\u{200b}", "\u{ad}", "\u{2060}", "\u{feff}"]

// Scatters invisible characters through the text, even between a letter and its accent.
fn pasted(edit rng: random.Rng, text: Str) -> Text {
  var result = ""
  for piece in text.char_list().map(char => "{char}") + [""] {
    while rng.below(3) == 0 { result.add(unseen[rng.below(4)]) }
    result.add(piece)
  }

  result
}

// A cell in which each "a" has an umlaut, as it was typed or pasted.
fn entered(edit rng: random.Rng, cell: Str, is_pasted: Bool) -> Text {
  typed = cell.replace("a", "a\u{308}")
  if is_pasted { pasted(edit rng, typed) } else { typed }
}

test "invisible characters in any form or type change nothing but the cells that read back" (
  sample: Sample,
) with scenarios {
  var rng = random.new(sample.seed)
  with_random_types(sample.patchy_csv(), sample.seed, (atlas, rules) => {
    given = survey.parse(sample.patchy_csv())
    replies = atlas.questions.map(_ => letters.filter(_ => rng.below(3) == 0).join(" | "))
    var results = List<List<CommandResult>>()
    for is_pasted in [false, true] {
      columns = given.columns.map(column => survey.Column {
        ..column,
        answers: column.answers.map(cell => entered(edit rng, cell, is_pasted)),
      })

      written = Survey { ..given, columns }
      scenarios.write_file("copy", Index(written, atlas.chain).encode())
      expect run_command("export copy").stdout == written.to_csv()

      write_types(rules.map(rule => Rule {
        ..rule,
        forms: rule.forms.map(form => entered(edit rng, form, is_pasted)),
        types: entered(edit rng, rule.types, is_pasted),
      }))

      var visitor = "question,answer\n"
      for at, reply in replies { visitor.add("q{at},{entered(edit rng, reply, is_pasted)}\n") }
      var outcomes: List<CommandResult> = [run_command("forms copy")]
      for command in [
        "questions copy",
        "where copy q1",
        "where copy q1 '{entered(edit rng, "a | b", is_pasted)}'",
        "where copy q1 '{entered(edit rng, "", is_pasted)}'",
        "boundaries copy --top 99",
        "place copy - --top 99",
        "draw copy",
        "draw copy -q q1",
      ] {
        outcomes.push(run_command(command, input: visitor))
        outcomes.push(run_command("{command} --types types.csv", input: visitor))
      }

      results.push(outcomes)
    }

    for at, outcome in results[1] { expect outcome == results[0][at] }
  })
}

// The name, with invisible characters anywhere and perhaps spaces around it.
fn padded(edit rng: random.Rng, name: Str) -> Text {
  spaces = ["", " ", "\u{a0} "]
  (before, after) = (spaces[rng.below(3)], spaces[rng.below(3)])
  pasted(edit rng, "{before}{name}{after}")
}

test "wherever a name is given, invisible characters and spaces around it don't count" (seed: u32)
    with scenarios {
  var rng = random.new(seed)
  (village, question) = (padded(edit rng, "St. Gallen"), padded(edit rng, "Ba\u{308}r"))
  (typed_village, typed_question) = (padded(edit rng, "St. Gallen"), padded(edit rng, "Bär"))
  text = "village,latitude,longitude,q,{question}\nSt.Gallen,47,8,a,b\n{village},47,9,c,d\n"
  with_atlas(text, () => {
    expect exported_cells() == csv.rows(text, ',')
    for (command, spelled, typed) in [
      ("show atlas", village, typed_village),
      ("boundaries atlas --village", village, typed_village),
      ("where atlas", question, typed_question),
      ("forms atlas", question, typed_question),
      ("draw atlas -q", question, typed_question),
    ] {
      expected = run_command("{command} '{spelled}'")
      expect expected.exit_code == 0 and run_command("{command} '{typed}'") == expected
    }

    expect run_command("where atlas '{typed_question}' x")
      == refused("no village says \"x\" for \"{question}\"")
    scenarios.write_file("types.csv", "question,form,type\n{typed_question},e,d\n")
    visitor = "question,answer\n{typed_question},e\n"
    homes = run_command("place atlas - --types types.csv --top 1", input: visitor)
    expect homes.stderr == "" and homes.stdout.contains("\n{village}  100.0%")

    blank = padded(edit rng, "")
    for (changed, message) in [
      ("{text}{typed_village},47,10,,", "4: there's already a village \"{typed_village}\""),
      ("{text}{blank},47,10,,", "4: the village has no name"),
      (text.replace(",q,", ",{typed_question},"), "1: there's already a question \"{question}\""),
      (text.replace(",q,", ",{blank},"), "1: a question has no name"),
    ] {
      scenarios.write_file("bad.csv", changed)
      expect run_command("build bad.csv -o bad") == refused("bad.csv, line {message}")
    }
  })
}

test "where and place don't deny a form that's in use, when it's the type that isn't"
    with scenarios {
  text = each(example_survey.utf8_lossy(), pasted_survey)
  with_atlas(text, () => {
    scenarios.write_file(
      "types.csv",
      if text == pasted_survey { pasted_types.bytes } else { example_types },
    )
    expect run_command("where atlas butter Angge").exit_code == 0
    expect run_command("where atlas butter Angge --types types.csv")
      == refused("no village has the type \"Angge\" for \"butter\"")

    scenarios.write_file("types.csv", "{pasted_types}butter,x,Angge\n")
    expect run_command(
      "place atlas - --types types.csv",
      input: "question,answer\nbutter,x\n",
    ).stderr == warnings(["no village has the type \"Angge\" for \"butter\""])
  })
}

test "what no village is said to say, or to have as a type, is true of the survey" (sample: Sample)
    with scenarios {
  with_random_types(sample.patchy_csv(), sample.seed, (_, rules) => {
    cells = survey.parse(sample.patchy_csv()).columns[1].answers
    for (options, applied, verb) in [
      ("", List<Rule>(), "says"),
      ("--types types.csv", rules, "has the type"),
    ] {
      in_use = cells.map(cell => by_hand(applied, "q1", cell)).join("|")
      for name in letters + ["T"] {
        asked = run_command("where atlas q1 {name} {options}")
        if in_use.contains(name) {
          expect asked.exit_code == 0
        } else {
          expect asked == refused("no village {verb} \"{name}\" for \"q1\"")
        }

        missing =
          answers.forms_in(by_hand(applied, "q1", name)).filter(each => not in_use.contains(each))
        expect run_command("place atlas - {options}", input: "question,answer\nq1,{name}\n").stderr
          == missing.map(each => warnings(["no village {verb} \"{each}\" for \"q1\""])).join("")
      }
    }
  })
}
