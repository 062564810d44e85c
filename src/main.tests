// These tests run the real main on a simulated machine.
import csv
import random
import server/scenarios { CommandResult, run_command }
import ./commands/surveys { line_survey, pasted_survey }
import ./commands/types_files { Rule, letters, pasted_types, with_random_types, write_types }
import ./samples { Sample }

// Runs a test's commands on a machine where survey.csv has this text, and `atlas` is its index.
pub fn with_atlas(text: Str, scene: fn()) {
  scenarios.run(main, autostart: false, files: [("survey.csv", text.bytes)], () => {
    expect run_command("build survey.csv --out atlas").exit_code == 0
    scene()
  })
}

pub fn index_bytes() -> List<u8> {
  scenarios.read_file_bytes("atlas") else panic("it was built")
}

pub fn printed(lines: [Str]) -> CommandResult { CommandResult { stdout: lines.join("\n") + "\n" } }

pub fn refused(message: Str) -> CommandResult {
  CommandResult { exit_code: 1, stderr: "dialectmap: {message}\n" }
}

// Returns the words of each line that a ranking prints under its heading.
pub fn listed(result: CommandResult) -> List<List<Text>> {
  expect result.exit_code == 0
  result.stdout.lines()[1..].map(line => line.words().map(word => copy word))
}

// The same, for a command that has nothing to warn of.
pub fn ranking(command: Str, input: Str = "") -> List<List<Text>> {
  result = run_command(command, input: input)
  expect result.stderr == ""
  listed(result)
}

pub fn warnings(messages: [Str]) -> Text {
  messages.map(message => "dialectmap: warning: {message}\n").join("")
}

pub fn warned(messages: [Str], lines: [Str]) -> CommandResult {
  CommandResult { ..printed(lines), stderr: warnings(messages) }
}

pub fn line_widths(drawn: CommandResult) -> List<Text> {
  expect drawn.exit_code == 0
  drawn.stdout.split_text("stroke-width='").list()[1..].map(rest => copy rest.cut('\'').0)
}

test "a form's spaces and the encoding of its accents don't matter, but case does" with scenarios {
  with_atlas(line_survey, () => {
    for form in ["Bu\u{308}tschgi", " Bütschgi\u{a0}"] {
      expect run_command("where atlas apple '{form}'")
        == printed(["Bütschgi: 2 villages", "  Cham, Dorf"])
      scenarios.write_file("visitor.csv", "question,answer\napple,{form}\n")
      expect run_command("place atlas visitor.csv --top 1")
        == printed(["village   alike  agree  differ", "Cham     100.0%      1       0"])
    }

    expect run_command("where atlas apple bütschgi")
      == refused("no village says \"bütschgi\" for \"apple\"")
  })
}

test "a village or a question has to be named in full, and in its own case" with scenarios {
  with_atlas(line_survey, () => {
    for name in ["Cha", "cham", "Ch am", "Cham\u{200c}", " ", ""] {
      expect run_command("show atlas '{name}'") == refused("there's no village \"{name}\"")
      expect run_command("boundaries atlas --village '{name}'")
        == refused("there's no village \"{name}\"")
    }

    for name in ["app", "Apple", "ap ple", "apple\u{200c}", " ", ""] {
      expect run_command("where atlas '{name}'") == refused("there's no question \"{name}\"")
    }
  })
}

test "a village is found by its name as it's typed, whose umlaut is one character" with scenarios {
  marked = "village,latitude,longitude,q\nZu\u{308}rich,47,8,x\n"
  with_atlas(marked, () => {
    expect run_command("show atlas Zürich") == printed(["question,answer", "q,x"])
  })
}

// Ways to encode one name, whose u has an umlaut and a dot below.
const spellings: List<Text> = [
  "B\u{1ee5}\u{308}el",
  "B\u{fc}\u{323}el",
  "Bu\u{323}\u{308}el",
  "Bu\u{308}\u{323}el",
]

test "wherever a name is given, the encoding of its accents doesn't matter" with scenarios {
  written = each(spellings)
  text = "village,latitude,longitude,Buel,{written}\nBuel,47,8,a,b\n{written},47,9,c,d\n"
  with_atlas(text, () => {
    expect run_command("export atlas") == CommandResult { stdout: text }
    for typed in spellings {
      expect run_command("show atlas {typed}")
        == printed(["question,answer", "Buel,c", "{written},d"])
      expect ranking("boundaries atlas --village {typed}").map(words => words[0]) == [written]
      expect run_command("boundaries atlas --village {typed} --reach 1")
        == printed(["{written} has no neighbor."])
      expect run_command("where atlas {typed} d") == printed(["d: 1 village", "  {written}"])
      expect run_command("draw atlas -q {typed}").stdout.contains(">d (1)<")
      expect ranking("place atlas - --top 1", "question,answer\n{typed},d\n")
        == [[written, "100.0%", "1", "0"]]
      expect run_command("place atlas -", input: "question,answer\n{written},d\n{typed},b\n")
        == refused("standard input, line 3: \"{typed}\" is there twice")
    }
  })
}

// The text itself has quotes around a cell that begins with U+FEFF.
fn exported_cells() -> List<List<Text>> {
  result = run_command("export atlas")
  expect result.exit_code == 0 and result.stderr == ""
  csv.rows(result.stdout, ',')
}

test "forms that look the same match, and still read back as written" with scenarios {
  with_atlas(pasted_survey, () => {
    scenarios.write_file("types.csv", pasted_types)
    expect run_command("where atlas butter --types types.csv") == printed([
      "Anke: 4 villages (Angge, Anke)",
      "  Au, Au 2, Berg, Berg 2",
      "Schmalz: 2 villages",
      "  Dorf, Dorf 2",
    ])

    expect run_command("boundaries atlas") == warned(
      ["the map falls into 3 separate groups (see --reach)"],
      [
        "village  neighbor   km  unlike  differ  agree",
        "Berg     Berg 2    0.1   50.0%       1      1",
        "Au       Au 2      0.1    0.0%       0      3",
        "Dorf     Dorf 2    0.1    0.0%       0      3",
      ],
    )

    expect exported_cells() == csv.rows(pasted_survey, ',')
  })
}

test "names that look the same are one name" with scenarios {
  with_atlas(pasted_survey, () => {
    expect run_command("where atlas onion") == printed([
      "Bölle: 3 villages",
      "  Berg 2, Dorf, Dorf 2",
      "Zibele: 2 villages",
      "  Au, Au 2",
    ])

    twice = "village,latitude,longitude,butter\nWil,47.46,9.04,Putter\nWil ,47.60,8.51,Anke\n"
    scenarios.write_file("twice.csv", twice)
    expect run_command("build twice.csv --out other")
      == refused("twice.csv, line 3: there's already a village \"Wil \"")
  })
}

const unseen: List<Text> = ["\u{200b}", "\u{ad}", "\u{2060}", "\u{feff}"]

// Scatters invisible characters through the text, even between a letter and its accent.
fn pasted(edit rng: random.Rng, text: Str) -> Text {
  var result = ""
  for piece in text.char_list().map(char => "{char}") + [""] {
    while rng.below(3) == 0 { result.add(unseen[rng.below(4)]) }
    result.add(piece)
  }

  result
}

// A cell in which each "a" has an umlaut, as it was typed or pasted.
fn entered(edit rng: random.Rng, cell: Str, is_pasted: Bool) -> Text {
  typed = cell.replace("a", "a\u{308}")
  if is_pasted { pasted(edit rng, typed) } else { typed }
}

test "invisible characters in any form or type change nothing but the cells that read back" (
  sample: Sample,
) with scenarios {
  var rng = random.new(sample.seed)
  with_random_types(sample.patchy_csv(), sample.seed, (atlas, rules) => {
    given = survey.parse(sample.patchy_csv())
    replies = atlas.questions.map(_ => letters.filter(_ => rng.below(3) == 0).join(" | "))
    var results = List<List<CommandResult>>()
    for is_pasted in [false, true] {
      columns = given.columns.map(column => survey.Column {
        ..column,
        answers: column.answers.map(cell => entered(edit rng, cell, is_pasted)),
      })

      written = Survey { ..given, columns }
      scenarios.write_file("copy", Index(written, atlas.chain).encode())
      expect run_command("export copy").stdout == written.to_csv()

      write_types(rules.map(rule => Rule {
        ..rule,
        forms: rule.forms.map(form => entered(edit rng, form, is_pasted)),
        types: entered(edit rng, rule.types, is_pasted),
      }))

      var visitor = "question,answer\n"
      for at, reply in replies { visitor.add("q{at},{entered(edit rng, reply, is_pasted)}\n") }
      var outcomes: List<CommandResult> = [run_command("forms copy")]
      for command in [
        "questions copy",
        "where copy q1",
        "where copy q1 '{entered(edit rng, "a | b", is_pasted)}'",
        "where copy q1 '{entered(edit rng, "", is_pasted)}'",
        "boundaries copy --top 99",
        "place copy - --top 99",
        "draw copy",
        "draw copy -q q1",
      ] {
        outcomes.push(run_command(command, input: visitor))
        outcomes.push(run_command("{command} --types types.csv", input: visitor))
      }

      results.push(outcomes)
    }

    for at, outcome in results[1] { expect outcome == results[0][at] }
  })
}

// The name, with invisible characters anywhere and perhaps spaces around it.
fn padded(edit rng: random.Rng, name: Str) -> Text {
  spaces = ["", " ", "\u{a0} "]
  (before, after) = (spaces[rng.below(3)], spaces[rng.below(3)])
  pasted(edit rng, "{before}{name}{after}")
}

test "wherever a name is given, invisible characters and spaces around it don't count" (seed: u32)
    with scenarios {
  var rng = random.new(seed)
  (village, question) = (padded(edit rng, "St. Gallen"), padded(edit rng, "Ba\u{308}r"))
  (typed_village, typed_question) = (padded(edit rng, "St. Gallen"), padded(edit rng, "Bär"))
  text = "village,latitude,longitude,q,{question}\nSt.Gallen,47,8,a,b\n{village},47,9,c,d\n"
  with_atlas(text, () => {
    expect exported_cells() == csv.rows(text, ',')
    for (command, spelled, typed) in [
      ("show atlas", village, typed_village),
      ("boundaries atlas --village", village, typed_village),
      ("where atlas", question, typed_question),
      ("forms atlas", question, typed_question),
      ("draw atlas -q", question, typed_question),
    ] {
      expected = run_command("{command} '{spelled}'")
      expect expected.exit_code == 0 and run_command("{command} '{typed}'") == expected
    }

    expect run_command("where atlas '{typed_question}' x")
      == refused("no village says \"x\" for \"{question}\"")
    scenarios.write_file("types.csv", "question,form,type\n{typed_question},e,d\n")
    visitor = "question,answer\n{typed_question},e\n"
    homes = run_command("place atlas - --types types.csv --top 1", input: visitor)
    expect homes.stderr == "" and homes.stdout.contains("\n{village}  100.0%")

    blank = padded(edit rng, "")
    for (changed, message) in [
      ("{text}{typed_village},47,10,,", "4: there's already a village \"{typed_village}\""),
      ("{text}{blank},47,10,,", "4: the village has no name"),
      (text.replace(",q,", ",{typed_question},"), "1: there's already a question \"{question}\""),
      (text.replace(",q,", ",{blank},"), "1: a question has no name"),
    ] {
      scenarios.write_file("bad.csv", changed)
      expect run_command("build bad.csv -o bad") == refused("bad.csv, line {message}")
    }
  })
}
