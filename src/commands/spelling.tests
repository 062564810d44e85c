// Which differences between two forms don't count, wherever a form or a type is given.
import csv
import random
import server/scenarios { CommandResult, run_command }
import ../index { Index }
import ../main { exported_cells, printed, refused, warned, with_atlas }
import ../samples { Sample }
import ../survey { Survey }
import ./surveys { line_survey, pasted_survey }
import ./types_files { Rule, letters, pasted_types, with_random_types, write_types }

test "a form's spaces and the encoding of its accents don't matter, but case does" with scenarios {
  with_atlas(line_survey, () => {
    for form in ["Bu\u{308}tschgi", " Bütschgi\u{a0}"] {
      expect run_command("where atlas apple '{form}'")
        == printed(["Bütschgi: 2 villages", "  Cham, Dorf"])
      scenarios.write_file("visitor.csv", "question,answer\napple,{form}\n")
      expect run_command("place atlas visitor.csv --top 1")
        == printed(["village   alike  agree  differ", "Cham     100.0%      1       0"])
    }

    expect run_command("where atlas apple bütschgi")
      == refused("no village says \"bütschgi\" for \"apple\"")
  })
}

test "forms that look the same match, and still read back as written" with scenarios {
  with_atlas(pasted_survey, () => {
    scenarios.write_file("types.csv", pasted_types)
    expect run_command("where atlas butter --types types.csv") == printed([
      "Anke: 4 villages (Angge, Anke)",
      "  Au, Au 2, Berg, Berg 2",
      "Schmalz: 2 villages",
      "  Dorf, Dorf 2",
    ])

    expect run_command("boundaries atlas") == warned(
      ["the map falls into 3 separate groups (see --reach)"],
      [
        "village  neighbor   km  unlike  differ  agree",
        "Berg     Berg 2    0.1   50.0%       1      1",
        "Au       Au 2      0.1    0.0%       0      3",
        "Dorf     Dorf 2    0.1    0.0%       0      3",
      ],
    )

    expect exported_cells() == csv.rows(pasted_survey, ',')
  })
}

const unseen: List<Text> = ["\u{200b}", "\u{ad}", "\u{2060}", "\u{feff}"]

// Scatters invisible characters through the text, even between a letter and its accent.
pub fn pasted(edit rng: random.Rng, text: Str) -> Text {
  var result = ""
  for piece in text.char_list().map(char => "{char}") + [""] {
    while rng.below(3) == 0 { result.add(unseen[rng.below(4)]) }
    result.add(piece)
  }

  result
}

// A cell in which each "a" has an umlaut, as it was typed or pasted.
fn entered(edit rng: random.Rng, cell: Str, is_pasted: Bool) -> Text {
  typed = cell.replace("a", "a\u{308}")
  if is_pasted { pasted(edit rng, typed) } else { typed }
}

test "invisible characters in any form or type change nothing but the cells that read back" (
  sample: Sample,
) with scenarios {
  var rng = random.new(sample.seed)
  with_random_types(sample.patchy_csv(), sample.seed, (atlas, rules) => {
    given = survey.parse(sample.patchy_csv())
    replies = atlas.questions.map(_ => letters.filter(_ => rng.below(3) == 0).join(" | "))
    var results = List<List<CommandResult>>()
    for is_pasted in [false, true] {
      columns = given.columns.map(column => survey.Column {
        ..column,
        answers: column.answers.map(cell => entered(edit rng, cell, is_pasted)),
      })

      written = Survey { ..given, columns }
      scenarios.write_file("copy", Index(written, atlas.chain).encode())
      expect run_command("export copy").stdout == written.to_csv()

      write_types(rules.map(rule => Rule {
        ..rule,
        forms: rule.forms.map(form => entered(edit rng, form, is_pasted)),
        types: entered(edit rng, rule.types, is_pasted),
      }))

      var visitor = "question,answer\n"
      for at, reply in replies { visitor.add("q{at},{entered(edit rng, reply, is_pasted)}\n") }
      var outcomes: List<CommandResult> = [run_command("forms copy")]
      for command in [
        "questions copy",
        "where copy q1",
        "where copy q1 '{entered(edit rng, "a | b", is_pasted)}'",
        "where copy q1 '{entered(edit rng, "", is_pasted)}'",
        "boundaries copy --top 99",
        "place copy - --top 99",
        "draw copy",
        "draw copy -q q1",
      ] {
        outcomes.push(run_command(command, input: visitor))
        outcomes.push(run_command("{command} --types types.csv", input: visitor))
      }

      results.push(outcomes)
    }

    for at, outcome in results[1] { expect outcome == results[0][at] }
  })
}
