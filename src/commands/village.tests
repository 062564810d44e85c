// What `boundaries --village` lists.
import server/scenarios { run_command }
import ../land { Land, Reach }
import ../main { listed, printed, ranking, refused, with_atlas }
import ../samples { Sample }
import ../survey
import ./rankings { rests_on, to_count, told_left_out, well_founded }
import ./surveys { cross_survey, line_survey, patchy_survey }

test "--village lists one village's neighbors, with no warning about the others" with scenarios {
  with_atlas(cross_survey, () => {
    expect run_command("boundaries atlas --village Dorf") == printed([
      "village  neighbor    km  unlike  differ  agree",
      "Dorf     Egg       10.0   66.6%       2      1",
      "Dorf     Berg      12.1   50.0%       2      2",
      "Dorf     Au        11.1   25.0%       1      3",
      "Dorf     Feld       9.1   25.0%       1      3",
    ])

    expect run_command("boundaries atlas --village Fern") == printed(["Fern has no neighbor."])
    expect run_command("boundaries atlas --village Wil") == refused("there's no village \"Wil\"")
  })
}

test "--village goes with the other options of boundaries" with scenarios {
  with_atlas(cross_survey, () => {
    expect run_command("boundaries atlas --village Feld --top 2") == printed([
      "village  neighbor    km  unlike  differ  agree",
      "Feld     Egg       13.5   66.6%       2      1",
      "Feld     Au        14.4   25.0%       1      3",
    ])

    grouping = "question,form,type\nbutter,Angge,Anke\nonion,Ziibele,Zibele\n"
    scenarios.write_file("types.csv", grouping)
    expect run_command("boundaries atlas --village Egg --types types.csv") == printed([
      "village  neighbor    km  unlike  differ  agree",
      "Egg      Berg      15.7  100.0%       3      0",
      "Egg      Dorf      10.0    0.0%       0      3",
      "Egg      Feld      13.5    0.0%       0      3",
    ])

    expect run_command("boundaries atlas --village Dorf --reach 5.3") == printed([
      "village  neighbor    km  unlike  differ  agree",
      "Dorf     Egg       10.0   66.6%       2      1",
      "Dorf     Feld       9.1   25.0%       1      3",
    ])

    expect run_command("boundaries atlas --village Dorf --min-compared 4") == printed([
      "village  neighbor    km  unlike  differ  agree",
      "Dorf     Berg      12.1   50.0%       2      2",
      "Dorf     Au        11.1   25.0%       1      3",
      "Dorf     Feld       9.1   25.0%       1      3",
    ])
  })
}

test "with --village, the default and its warning go by that village's pairs" with scenarios {
  with_atlas(patchy_survey, () => {
    expect ranking("boundaries atlas --village Au") == [["Au", "Berg", "11.1", "60.0%", "3", "2"]]

    // The whole atlas's default is 3, which would leave Egg's list empty.
    expect ranking("boundaries atlas --village Egg") == [["Egg", "Dorf", "11.1", "0.0%", "0", "2"]]
    expect run_command("boundaries atlas --village Egg --min-compared 3")
      == printed(["No neighbors answered enough of the same questions."])
  })
}

test "--top counts the village's own rows, and is ten by default" with scenarios {
  // They share a site, so each has twelve neighbors. Only v0 and v1 differ from v6.
  rows = List.filled_by(13, row => "v{row},47,8,{if row < 2 { "x" } else { "y" }}\n")
  with_atlas("village,latitude,longitude,q\n{rows.join("")}", () => {
    pairs = [0, 1, 2, 3, 4, 5, 7, 8, 9, 10, 11, 12].map(row => "v6 v{row}")
    for (options, top) in [("", 10), ("--top 3", 3), ("--top 11", 11), ("--top 99", 12)] {
      expect ranking("boundaries atlas --village v6 {options}").map(words => words[..2].join(" "))
        == pairs[..top]
    }
  })
}

// The samples' villages are named for their rows, as v0, v1 and so on.
fn row_of(name: Str) -> Int { to_count(name.trim_prefix("v")) }

// Searches both columns of a whole ranking for a village, and puts it first in each of its pairs.
// They're ordered by the share that's unlike, then by the number of disagreements, and then by the
// neighbor's row in the survey.
fn pairs_by_hand(all: [List<Text>], name: Text) -> List<List<Text>> {
  own = all.filter(words => words[..2].has(name)).map(words => {
    [name] + words[..2].filter(each => each != name) + words[2..]
  })

  own.sorted_by(words => {
    differ = to_count(words[4])
    (-F64(differ) / F64(rests_on(words)), -differ, row_of(words[1]))
  })
}

test "choosing a village gives its pairs from the whole list, unchanged" (
  sample: Sample,
  is_patchy: Bool,
  is_reach_short: Bool,
) with scenarios {
  text = if is_patchy { sample.patchy_csv() } else { sample.survey().to_csv() }
  reach: Reach? = if is_reach_short { 7.0 } else { none }
  command = "boundaries atlas --top 99 {if is_reach_short { "--reach 7" } else { "" }}"
  borders = Land(survey.parse(text).villages, reach).borders()
  with_atlas(text, () => {
    all = listed(run_command("{command} --min-compared 1"))
    for row in 0..sample.villages {
      result = run_command("{command} --village v{row}")
      if borders.all(border => border.a != row and border.b != row) {
        expect result == printed(["v{row} has no neighbor."])
        continue
      }

      own = pairs_by_hand(all, "v{row}")
      expect ranking("{command} --village v{row} --min-compared 1") == own
      if own.is_empty() {
        expect result == printed(["No neighbors answered enough of the same questions."])
        continue
      }

      kept = well_founded(own)
      left_out = [own.size - kept.size].filter(count => count > 0)
      expect not kept.is_empty() and listed(result) == kept
      expect told_left_out(result) == left_out and result.stderr.lines().size == left_out.size
    }
  })
}

test "the other commands don't take --village" with scenarios {
  with_atlas(line_survey, () => {
    for command in [
      "build survey.csv -o atlas",
      "export atlas",
      "show atlas Au",
      "chain atlas",
      "questions atlas",
      "forms atlas",
      "where atlas apple",
      "draw atlas",
      "place atlas -",
    ] {
      result = run_command("{command} --village Au")
      expect result.exit_code == 2 and result.stdout == "" and result.stderr.contains("--village")
    }
  })
}
