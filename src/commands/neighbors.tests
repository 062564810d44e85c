// Which neighbors `boundaries` and `draw` find, with --reach or without, and what they warn of.
import random
import server/scenarios { CommandResult, run_command }
import ../land { Border, Land }
import ../main { line_widths, listed, printed, ranking, refused, warned, warnings, with_atlas }
import ../samples { Sample, to_number }
import ../survey { Survey }
import ./surveys { example_survey, line_survey, slipped_survey, spreadsheet_survey }

test "boundaries lists neighbors on the map, by how much they differ" with scenarios {
  with_atlas(line_survey, () => {
    expect run_command("boundaries atlas") == printed([
      "village  neighbor   km  unlike  differ  agree",
      "Cham     Bach      7.6  100.0%       2      0",
      "Cham     Dorf      7.6    0.0%       0      2",
      "Au       Bach      7.6    0.0%       0      2",
    ])
    expect run_command("boundaries atlas --min-compared 3")
      == printed(["No neighbors answered enough of the same questions."])
  })
}

test "draw prints a map" with scenarios {
  with_atlas(line_survey, () => {
    expect run_command("draw atlas").stdout.count("<line") == 1
    expect run_command("draw atlas -q onion").stdout.contains("Zibele (2)")
    expect run_command("draw atlas -q pear") == refused("there's no question \"pear\"")
  })
}

const apple_core_map: [u8] = embed "apple_core.svg"

test "a question's map is drawn just as it's kept here" with scenarios {
  with_atlas(spreadsheet_survey, () => {
    expect run_command("draw atlas --question 'apple core'")
      == CommandResult { stdout: apple_core_map.utf8_lossy() }
  })
}

test "a slip in one coordinate doesn't make neighbors of distant villages" with scenarios {
  with_atlas(slipped_survey, () => {
    expect run_command("boundaries atlas") == warned(
      ["1 village has no neighbor: Zug"],
      [
        "village  neighbor    km  unlike  differ  agree",
        "Egg      Feld      11.4   66.6%       2      1",
        "Au       Berg      11.1   33.3%       1      2",
        "Dorf     Egg       11.4   33.3%       1      2",
        "Berg     Dorf      11.1    0.0%       0      3",
      ],
    )
  })
}

test "a village with no neighbor is still drawn, and takes part in everything else" with scenarios {
  with_atlas(slipped_survey, () => {
    for command in ["draw atlas", "draw atlas -q milk"] {
      drawn = run_command(command)
      expect drawn.exit_code == 0 and drawn.stdout.count("<polygon") == 6
      expect drawn.stdout.contains("<title>Zug</title>")
    }

    expect run_command("where atlas milk Möuch") == printed(["Möuch: 1 village", "  Zug"])
    expect ranking("place atlas - --top 1", "question,answer\nmilk,Möuch\n")
      == [["Zug", "100.0%", "1", "0"]]
    expect run_command("draw atlas -q pear") == refused("there's no question \"pear\"")
  })
}

test "the villages with no neighbor are counted, and the first ten are named in the survey's order"
    with scenarios {
  count = each(2, 10, 11)
  tail = each("", "ü".repeat(200))

  // The strays take turns with pairs of close villages, which answered nothing.
  var text = "village,latitude,longitude,q", names = List<Text>()
  for at in reverse 0..count {
    names.push("far{at}{tail}")
    text.add(
      "\nfar{at}{tail},47,{20 + 10 * at},{at % 2}\na{at},47.{at.zero_pad(2)},8,\nb{at},47.{at.zero_pad(2)},8.01,"
    )
  }

  named = names.first_items(10).join(", ") + if count > 10 { ", ..." } else { "" }
  with_atlas(text, () => {
    for command in ["boundaries atlas --top 1", "draw atlas", "draw atlas -q q"] {
      result = run_command(command)
      expect result.exit_code == 0
      expect result.stderr == warnings(["{count} villages have no neighbor: {named}"])
    }
  })
}

fn groups_warning(count: Int) -> Text {
  warnings(["the map falls into {count} separate groups (see --reach)"])
}

test "a survey's only village isn't said to have no neighbor, nor are villages that share a site"
    with scenarios {
  (rows, stderr) = each(
    ("A,47,8,x", ""),
    ("A,47,8,x\nB,47,8,x", ""),
    ("A,47,8,x\nB,47,8.1,x\nC,47,80,x\nD,47,80,x", groups_warning(2)),
  )
  with_atlas("village,latitude,longitude,q\n{rows}", () => {
    for command in ["boundaries atlas", "draw atlas", "draw atlas -q q"] {
      result = run_command(command)
      expect result.exit_code == 0 and result.stderr == stderr
    }
  })
}

test "two speakers in each town don't hide every boundary without a warning" with scenarios {
  given = survey.parse(example_survey.utf8_lossy())
  twins = given.villages.map(village => {
    north = to_number(village.latitude)
    survey.Village { ..village, name: "{village.name}2", latitude: (north + 0.001).to_fixed(3) }
  })

  columns =
    given.columns.map(column => survey.Column { ..column, cells: column.cells + column.cells })
  with_atlas(Survey { villages: given.villages + twins, columns }.to_csv(), () => {
    pairs = listed(run_command("boundaries atlas --top 99"))
    expect pairs.size == 31 and pairs.all(words => words.has("0.0%"))
    for command in [
      "boundaries atlas",
      "boundaries atlas --village Luzern",
      "draw atlas",
      "draw atlas -q butter",
    ] {
      result = run_command(command)
      expect result.exit_code == 0 and result.stderr == groups_warning(31)

      // This leaves the same 31 groups.
      expect run_command("{command} --reach 0.1").stderr == ""
    }
  })
}

// The villages are in up to five far-apart towns. Some share a site, and some answered nothing.
fn clustered_csv(sample: Sample) -> Text {
  var rng = random.new(sample.seed), text = "village,latitude,longitude,q"
  for row in 0..sample.villages {
    town = rng.below(1 + sample.kinds / 2)
    text.add(
      "\nv{row},{40 + town}.00{rng.below(3)},8.00{rng.below(3)},{["", "a", "b"][rng.below(3)]}"
    )
  }

  text
}

// Each pair of neighbors makes one group of itself and any groups that it touches.
fn groups_by_hand(borders: [Border]) -> List<List<Size>> {
  var groups = List<List<Size>>()
  for border in borders {
    touched = groups.filter(group => group.has(border.a) or group.has(border.b))
    groups.retain(group => not touched.has(group))
    groups.push(touched.flat_map(group => copy group) + [border.a, border.b])
  }

  groups
}

test "a map in several groups gets one more warning, unless the reach was chosen" (sample: Sample)
    with scenarios {
  text = clustered_csv(sample)
  found = Land(survey.parse(text).villages)
  groups = groups_by_hand(found.borders()).size
  with_atlas(text, () => {
    for command in [
      "boundaries atlas",
      "boundaries atlas --min-compared 2",
      "boundaries atlas --village v0",
      "draw atlas",
      "draw atlas -q q",
    ] {
      chosen = run_command("{command} --reach {found.reach}")
      expect chosen.exit_code == 0 and not chosen.stderr.contains("group")
      added = if groups >= 2 { groups_warning(groups) } else { "" }
      expect run_command(command) == CommandResult { ..chosen, stderr: added + chosen.stderr }
    }
  })
}

// Two far-apart towns, and a village between them. C answered only one question.
const scattered_survey = """
  village,latitude,longitude,q,r,s
  A,47,8.0,x,x,x
  B,47,8.1,x,y,y
  C,47,8.2,y,,
  Fern,47,40,x,x,x
  D,47,80.0,x,x,x
  E,47,80.1,y,x,x

  """

test "the warnings come in one order, and each command has just its own" with scenarios {
  groups = "the map falls into 2 separate groups (see --reach)"
  isolated = "1 village has no neighbor: Fern"
  left_out =
    "left out 1 pair of neighbors with fewer than 2 questions to compare (see --min-compared)"
  (command, expected) = each(
    ("boundaries atlas", warnings([groups, isolated, left_out])),
    ("boundaries atlas --reach 5", warnings([isolated, left_out])),
    ("boundaries atlas --min-compared 2", warnings([groups, isolated])),
    ("boundaries atlas --village B", warnings([groups, left_out])),
    ("boundaries atlas --village Fern", warnings([groups])),
    ("draw atlas", warnings([groups, isolated, left_out])),
    ("draw atlas -q r", warnings([groups, isolated])),
  )
  with_atlas(scattered_survey, () => {
    result = run_command(command)
    expect result.exit_code == 0 and result.stderr == expected
  })
}

test "--reach sets how far a village's land extends" with scenarios {
  with_atlas(slipped_survey, () => {
    expect run_command("boundaries atlas --reach 10") == warned(
      ["1 village has no neighbor: Zug"],
      [
        "village  neighbor    km  unlike  differ  agree",
        "Egg      Feld      11.4   66.6%       2      1",
        "Au       Berg      11.1   33.3%       1      2",
        "Berg     Egg       15.9   33.3%       1      2",
        "Dorf     Egg       11.4   33.3%       1      2",
        "Berg     Dorf      11.1    0.0%       0      3",
      ],
    )

    // Twice 5.6 km spans the hops from north to south, but not those from west to east.
    for (reach, overall, of_onion, messages) in [
      ("0.001", 0, 0, "6 villages have no neighbor: Au, Berg, Dorf, Egg, Feld, Zug"),
      ("5.6", 1, 0, "3 villages have no neighbor: Egg, Feld, Zug"),
      ("10", 4, 2, "1 village has no neighbor: Zug"),
      ("20000", 8, 6, ""),
    ] {
      for (options, lines) in [("", overall), ("-q onion", of_onion)] {
        drawn = run_command("draw atlas --reach {reach} {options}")
        expect line_widths(drawn).size == lines and drawn.stdout.count("<polygon") == 6
        expect drawn.stderr == if messages.is_empty() { "" } else { warnings([messages]) }
      }
    }
  })
}

test "--reach is a number from 0.001 to 20000, and only for the commands that find neighbors"
    with scenarios {
  with_atlas(line_survey, () => {
    for command in ["boundaries atlas", "draw atlas", "draw atlas -q onion"] {
      for reach in [
        "0", "0.00099", "20000.1", "-5", "nan", "inf", "1e999", "10km", "1,5", "''", "",
      ] {
        result = run_command("{command} --reach {reach}")
        expect result.exit_code == 2 and result.stdout == "" and result.stderr.contains("--reach")
      }
    }

    expect run_command("draw atlas --reach 0").stderr
      == "dialectmap: --reach: must be a number from 0.001 to 20000 (see --help)\n"
    expect run_command("place atlas - --reach 10").exit_code == 2
  })
}
