// What `forms` prints, and what --types does to every query.
import csv
import random
import server/scenarios { CommandResult, run_command }
import ../answers
import ../index { Index }
import ../main { line_widths, printed, ranking, refused, warnings, with_atlas }
import ../samples { Sample }
import ../survey { Survey }
import ./surveys { example_survey, pasted_survey, spelled_survey }
import ./types_files {
  Rule, by_hand, example_types, letters, pasted_types, with_random_types, with_types,
}

test "forms prints a types file, for every question or for one" with scenarios {
  with_atlas(spelled_survey, () => {
    expect run_command("forms atlas") == printed([
      "question,form,type",
      "butter,Anke,Anke",
      "butter,Aahe,Aahe",
      "butter,Angge,Angge",
      "butter,Putter,Putter",
      "butter,Schmalz,Schmalz",
      "onion,?,?",
      "onion,Belle,Belle",
      "onion,Bölle,Bölle",
      "onion,Zibele,Zibele",
      "onion,Zibölle,Zibölle",
      "onion,Ziibele,Ziibele",
      "crust,?,?",
      "crust,Aahau,Aahau",
      "crust,Mürggu,Mürggu",
    ])

    expect run_command("forms atlas crust")
      == printed(["question,form,type", "crust,?,?", "crust,Aahau,Aahau", "crust,Mürggu,Mürggu"])
    expect run_command("forms atlas pear") == refused("there's no question \"pear\"")
  })
}

test "forms quotes as export does, and has no row for a question that nobody answered"
    with scenarios {
  text = "village,latitude,longitude,\"q,r\",none\nA,47,8,\" =a\u{308} |x\"\"\ny\",|\n"
  with_atlas(text, () => {
    expect run_command("forms atlas")
      == printed(["question,form,type", `"q,r",=ä,=ä`, "\"q,r\",\"x\"\"\ny\",\"x\"\"\ny\""])
    expect run_command("forms atlas none") == printed(["question,form,type"])
  })
}

// What CSV, the splitting of a cell or the encoding of an accent might trip on.
const odd_chars = "aä\u{308}\u{338}| \u{a0}\u{2000}\u{feff}\u{200b}\u{ad}\u{2060},;\t\"\r\n\u{0}='"

fn odd_text(edit rng: random.Rng) -> Text {
  chars = odd_chars.char_list()
  List.filled_by(rng.below(6), _ => "{chars[rng.below(chars.size)]}").join("")
}

test "what forms prints is accepted by --types, and changes no result" (seed: u32, any_cell: Text)
    with scenarios {
  var rng = random.new(seed), writer = csv.Writer.for_programs(',')
  odd_name = "{odd_text(edit rng)}x{odd_text(edit rng)}"

  // With these unanswered questions, the header has more separators than any cell.
  spare = List.filled_by(1 + any_cell.bytes.count(byte => byte is ',' | ';' | '\t'), at => "s{at}")
  headings: List<Text> = ["village", "latitude", "longitude", "q", odd_name, "r"]
  writer.write_row(headings + spare)
  for row in 0..4 {
    var cells: List<Text> = ["v{row}", "47", "{row}"]
    cells.extend([odd_text(edit rng), odd_text(edit rng), "{any_cell}{odd_text(edit rng)}"])
    cells.grow_by(spare.size, "")
    writer.write_row(cells)
  }

  with_atlas(writer.take_text(), () => {
    scenarios.write_file("types.csv", run_command("forms atlas").stdout)
    visitor = run_command("show atlas v0").stdout
    for command in [
      "questions atlas",
      "where atlas q",
      "boundaries atlas",
      "place atlas -",
      "draw atlas",
      "draw atlas -q q",
    ] {
      expected = run_command(command, input: visitor)
      expect expected.exit_code == 0
      expect run_command("{command} --types types.csv", input: visitor) == expected
    }
  })
}

test "questions lists types, with the stored numbers of runs" with scenarios {
  with_types(() => {
    expect run_command("questions atlas --types types.csv") == printed([
      "question  runs  forms",
      "butter       5  Anke, Putter, Schmalz",
      "onion        5  Bölle, Zibele",
      "crust        3  Aahau, Mürggu",
    ])
  })
}

test "boundaries and the maps go by types" with scenarios {
  with_types(() => {
    expect run_command("boundaries atlas --types types.csv") == printed([
      "village  neighbor    km  unlike  differ  agree",
      "Berg     Dorf      11.1   50.0%       1      1",
      "Dorf     Egg       11.1   50.0%       1      1",
      "Egg      Feld      11.1   33.3%       1      2",
      "Au       Berg      11.1    0.0%       0      2",
    ])

    expect line_widths(run_command("draw atlas --types types.csv")) == ["2.67", "6.00", "6.00"]
    of_onion = run_command("draw atlas -q onion --types types.csv")
    expect line_widths(of_onion) == ["6.00"]
    expect of_onion.stdout.contains(">Bölle (3)<") and not of_onion.stdout.contains("Belle")
  })
}

test "the example types file groups the example survey by word" with scenarios {
  with_atlas(example_survey.utf8_lossy(), () => {
    scenarios.write_file("types.csv", example_types)
    for (options, unlike) in [("", "40.0%"), ("--types types.csv", "0.0%")] {
      pairs = ranking("boundaries atlas --top 99 {options}")
      expect pairs.any(words => words[..4] == ["Basel", "Liestal", "13.8", unlike])
    }
  })
}

// What `where` adds to a type's heading, given the question's forms in their order.
fn brackets_by_hand(rules: [Rule], question: Str, forms: [Text], name: Str) -> Text {
  gathered = forms.filter(form => by_hand(rules, question, form).contains(name))
  if gathered == [name] { "" } else { " ({gathered.join(", ")})" }
}

// The same result, but a form that no village says is called a type.
fn worded_for_types(result: CommandResult) -> CommandResult {
  CommandResult { ..result, stderr: result.stderr.replace("village says", "village has the type") }
}

// Returns each question's line from `questions`, as its name, its runs and its forms.
fn question_lines(command: Str) -> List<List<Text>> {
  ranking(command).map(words => words.map(word => word.replace(",", "")))
}

test "types give what replacing each form by hand does, on the same chain" (
  sample: Sample,
  seed: u32,
) with scenarios {
  with_random_types(sample.patchy_csv(), seed, (atlas, rules) => {
    given = survey.parse(sample.patchy_csv())
    columns = given.columns.map(column => survey.Column {
      ..column,
      answers: column.answers.map(cell => by_hand(rules, column.question, cell)),
    })

    edited = survey.parse(Survey { ..given, columns }.to_csv())
    scenarios.write_file("edited", Index(edited, atlas.chain).encode())

    var rng = random.new(seed)
    var visitor = "question,answer\n", edited_visitor = "question,answer\n"
    for question in atlas.questions {
      cell = letters.filter(_ => rng.below(3) == 0).join("|")
      visitor.add("{question.name},{cell}\n")
      edited_visitor.add("{question.name},{by_hand(rules, question.name, cell)}\n")
    }

    for (command, options) in [
      ("boundaries", "--top 99"),
      ("boundaries", "--min-compared 2"),
      ("boundaries", "--village v0"),
      ("place", "- --top 99"),
      ("place", "- --min-compared 2"),
      ("draw", ""),
      ("draw", "-q q1"),
    ] {
      expected = run_command("{command} edited {options}", input: edited_visitor)
      expect expected.exit_code == 0
      expect run_command("{command} atlas {options} --types types.csv", input: visitor)
        == worded_for_types(expected)
    }

    plain = question_lines("questions atlas")
    retyped = question_lines("questions edited")
    expect question_lines("questions atlas --types types.csv")
      == List.filled_by(plain.size, at => plain[at][..2] + retyped[at][2..])

    for wanted in ["", "a", "'T|b'"] {
      expected = run_command("where edited q1 {wanted}")
      lines = expected.stdout.lines().map(line => {
        (name, some(_)) = line.cut(':') else return "{line}\n"
        "{line}{brackets_by_hand(rules, "q1", plain[1][2..], name)}\n"
      })

      expect run_command("where atlas q1 {wanted} --types types.csv")
        == CommandResult { ..worded_for_types(expected), stdout: lines.join("") }
    }
  })
}

test "where and place don't deny a form that's in use, when it's the type that isn't"
    with scenarios {
  text = each(example_survey.utf8_lossy(), pasted_survey)
  with_atlas(text, () => {
    scenarios.write_file(
      "types.csv",
      if text == pasted_survey { pasted_types.bytes } else { example_types },
    )
    expect run_command("where atlas butter Angge").exit_code == 0
    expect run_command("where atlas butter Angge --types types.csv")
      == refused("no village has the type \"Angge\" for \"butter\"")

    scenarios.write_file("types.csv", "{pasted_types}butter,x,Angge\n")
    expect run_command(
      "place atlas - --types types.csv",
      input: "question,answer\nbutter,x\n",
    ).stderr == warnings(["no village has the type \"Angge\" for \"butter\""])
  })
}

test "what no village is said to say, or to have as a type, is true of the survey" (sample: Sample)
    with scenarios {
  with_random_types(sample.patchy_csv(), sample.seed, (_, rules) => {
    cells = survey.parse(sample.patchy_csv()).columns[1].answers
    for (options, applied, verb) in [
      ("", List<Rule>(), "says"),
      ("--types types.csv", rules, "has the type"),
    ] {
      in_use = cells.map(cell => by_hand(applied, "q1", cell)).join("|")
      for name in letters + ["T"] {
        asked = run_command("where atlas q1 {name} {options}")
        if in_use.contains(name) {
          expect asked.exit_code == 0
        } else {
          expect asked == refused("no village {verb} \"{name}\" for \"q1\"")
        }

        missing =
          answers.forms_in(by_hand(applied, "q1", name)).filter(each => not in_use.contains(each))
        expect run_command("place atlas - {options}", input: "question,answer\nq1,{name}\n").stderr
          == missing.map(each => warnings(["no village {verb} \"{each}\" for \"q1\""])).join("")
      }
    }
  })
}

test "a bad types file is refused, with no result" with scenarios {
  command = each(
    "questions atlas",
    "boundaries atlas",
    "boundaries atlas --village Au",
    "draw atlas",
    "draw atlas -q onion",
    "place atlas -",
    "where atlas onion",
  )
  with_types(() => {
    twice = "question,form,type\n,?,\nbutter,Angge,Anke\ncrust,Aahau|?,Aahau\n"
    scenarios.write_file("twice.csv", twice)
    scenarios.write_file("noted.csv", "\nquestion,form,type,note\n")
    scenarios.write_file("latin1.csv", [u8(0xfc)])
    for (file, message) in [
      ("twice.csv", "twice.csv, line 4: line 2 already covers \"?\""),
      ("noted.csv", "noted.csv, line 2: expected the CSV header question,form,type"),
      ("latin1.csv", "latin1.csv isn't UTF-8 text"),
      ("none.csv", "\"none.csv\": no such file or folder"),
    ] {
      expect run_command("{command} --types {file}", input: "question,answer\nonion,x\n")
        == refused(message)
    }
  })
}

test "a bad types file is reported before an unknown name, but after a bad visitor's file"
    with scenarios {
  with_types(() => {
    for command in ["where atlas pear", "draw atlas -q pear", "boundaries atlas --village Rom"] {
      expect run_command("{command} --types none.csv")
        == refused("\"none.csv\": no such file or folder")
    }

    expect run_command("place atlas - --types none.csv", input: "question,answer\npear,Bire\n")
      == refused("standard input, line 2: there's no question \"pear\"")
  })
}

test "the other commands don't take --types" with scenarios {
  command =
    each("build survey.csv -o atlas", "export atlas", "show atlas Au", "chain atlas", "forms atlas")
  with_types(() => {
    result = run_command("{command} --types types.csv")
    expect result.exit_code == 2 and result.stdout == "" and result.stderr.contains("--types")
  })
}
