// How --top and --min-compared cut a ranking, in `boundaries`, `place` and the overall map.
import server/scenarios { CommandResult, run_command }
import ../main { line_widths, listed, printed, ranking, warned, warnings, with_atlas }
import ../samples { Sample }
import ./surveys { line_survey, patchy_survey }

// Thirteen villages in a line. Village k answered the first k + 1 questions, and its first answer
// is its own. So its border with the next rests on k + 1 questions, and has one disagreement.
fn staircase() -> Text {
  var text = "village,latitude,longitude"
  for question in 0..13 { text.add(",q{question}") }
  for row in reverse 0..13 {
    text.add("\nv{row},47,{row},own{row}{",a".repeat(row)}{",".repeat(12 - row)}")
  }

  text
}

test "a ranking lists ten or --top, of those that rest on --min-compared questions" with scenarios {
  with_atlas(staircase(), () => {
    visitor = run_command("show atlas v12").stdout
    for (options, top, least) in [
      ("--min-compared 1", 10, 1),
      ("--min-compared 1 --top 1", 1, 1),
      ("--min-compared 1 --top 11", 11, 1),
      ("--min-compared 1 --top 99", 99, 1),
      ("--min-compared 2", 10, 2),
      ("--min-compared 5 --top 3", 3, 5),
      ("--min-compared 12", 10, 12),
      ("--min-compared 13", 10, 13),
    ] {
      borders = List.filled_by(13 - least, at => least - 1 + at).first_items(top)
      expect ranking("boundaries atlas {options}").map(words => [words[1], words[4], words[5]])
        == borders.map(k => ["v{k}", "1", "{k}"])

      homes = List.filled_by(14 - least, at => 12 - at).first_items(top)
      expect ranking("place atlas - {options}", visitor)
          .map(words => [words[0], words[2], words[3]])
        == homes.map(k => if k == 12 { ["v{k}", "13", "0"] } else { ["v{k}", "{k}", "1"] })
    }
  })
}

test "barely surveyed villages don't top the rankings, unless they're asked for" with scenarios {
  with_atlas(patchy_survey, () => {
    visitor = "question,answer\nbutter,Anke\nonion,Zibele\nmilk,Miuch\nchild,Chind\nhave,hend\n"
    expect run_command("place atlas -", input: visitor) == warned(
      ["left out 2 villages with fewer than 3 questions to compare (see --min-compared)"],
      [
        "village  alike  agree  differ",
        "Au       80.0%      4       1",
        "Dorf     66.6%      2       1",
        "Berg     60.0%      3       2",
        "Hof       0.0%      0       4",
      ],
    )

    expect run_command("place atlas - --min-compared 1", input: visitor) == printed([
      "village   alike  agree  differ",
      "Egg      100.0%      2       0",
      "Feld     100.0%      1       0",
      "Au        80.0%      4       1",
      "Dorf      66.6%      2       1",
      "Berg      60.0%      3       2",
      "Hof        0.0%      0       4",
    ])

    // Egg and Feld have nothing to compare, so they aren't one of the two pairs.
    expect run_command("boundaries atlas") == warned(
      ["left out 2 pairs of neighbors with fewer than 3 questions to compare (see --min-compared)"],
      [
        "village  neighbor    km  unlike  differ  agree",
        "Au       Berg      11.1   60.0%       3      2",
        "Berg     Dorf      11.1   33.3%       1      2",
      ],
    )
  })
}

test "the default is half of the most that a result rests on, rounded up" with scenarios {
  with_atlas(staircase(), () => {
    // The most is 12 for a pair, and 13 for a village.
    expect run_command("boundaries atlas --top 1") == warned(
      ["left out 5 pairs of neighbors with fewer than 6 questions to compare (see --min-compared)"],
      [
        "village  neighbor    km  unlike  differ  agree",
        "v6       v5        75.8   16.6%       1      5",
      ],
    )

    homes = run_command("place atlas -", input: run_command("show atlas v12").stdout)
    expect listed(homes).map(words => words[0]) == ["v12", "v11", "v10", "v9", "v8", "v7", "v6"]
    expect told_left_out(homes) == [6]
  })
}

test "a pair that's left out has no line on the overall map, and no part in the weights"
    with scenarios {
  // A and B differ on the only question that A answered. The other pairs differ on half and a
  // quarter.
  text = "village,latitude,longitude,q,r,s,t\nA,47,8,y,,,\nB,47,9,x,x,x,x\nC,47,10,x,x,y,y\nD,47,11,x,y,y,y\n"
  with_atlas(text, () => {
    drawn = run_command("draw atlas")
    expect line_widths(drawn) == ["1.50", "6.00"]
    expect drawn.stderr == warnings([
      "left out 1 pair of neighbors with fewer than 2 questions to compare (see --min-compared)",
    ])

    for (least, widths) in [(1, "0.38 1.50 6.00"), (4, "1.50 6.00"), (5, "")] {
      chosen = run_command("draw atlas --min-compared {least}")
      expect line_widths(chosen).join(" ") == widths and chosen.stderr == ""
    }

    of_question = run_command("draw atlas -q q")
    expect line_widths(of_question) == ["6.00"] and of_question.stderr == ""
  })
}

pub fn to_count(word: Str) -> Int { word.to_int() else panic("{word} isn't a count") }

// A line of a ranking ends with the two counts.
pub fn rests_on(words: [Text]) -> Int { words.last_items(2).sum(word => to_count(word)) }

pub fn well_founded(all: [List<Text>]) -> List<List<Text>> {
  all.filter(words => all.all(other => 2 * rests_on(words) >= rests_on(other)))
}

// Returns the number in each line of standard error that names --min-compared.
pub fn told_left_out(result: CommandResult) -> List<Int> {
  lines = result.stderr.lines().filter(line => line.contains("--min-compared"))
  lines.map(line => line.words().filter_map(word => word.to_int())[0])
}

test "a result is left out, and counted, just if another rests on over twice as many questions" (
  sample: Sample,
) with scenarios {
  with_atlas(sample.patchy_csv(), () => {
    visitor = run_command("show atlas v0").stdout
    for command in ["place atlas -", "boundaries atlas"] {
      all = ranking("{command} --min-compared 1 --top 99", visitor)
      kept = well_founded(all)
      left_out = [all.size - kept.size].filter(count => count > 0)
      for top in [1, 99] {
        result = run_command("{command} --top {top}", input: visitor)
        expect listed(result) == kept.first_items(top) and told_left_out(result) == left_out
      }

      if command == "boundaries atlas" {
        drawn = run_command("draw atlas")
        expect drawn.stdout.count("<line") == kept.count(words => words[4] != "0")
        expect drawn.exit_code == 0 and told_left_out(drawn) == left_out
      }
    }
  })
}

test "a ranking's options have to be at least 1" with scenarios {
  command = each("boundaries atlas", "place atlas -")
  option = each("--top", "--min-compared")
  with_atlas(line_survey, () => {
    expect run_command("{command} {option} 0") == CommandResult {
      exit_code: 2,
      stderr: "dialectmap: {option} must be at least 1 (see --help)\n",
    }
  })
}

test "draw refuses --min-compared below 1, or for a question's map" with scenarios {
  (options, message) = each(
    ("--min-compared 0", "must be at least 1"),
    ("--min-compared 1 --question apple", "can't be given with --question"),
    ("-q apple --min-compared 2", "can't be given with --question"),
  )
  with_atlas(line_survey, () => {
    expect run_command("draw atlas {options}") == CommandResult {
      exit_code: 2,
      stderr: "dialectmap: --min-compared {message} (see --help)\n",
    }
  })
}
