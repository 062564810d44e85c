// How `place` ranks the villages for a visitor, by forms and by types.
import server/scenarios { CommandResult, run_command }
import ../main { printed, refused, warned, with_atlas }
import ./surveys { line_survey, spreadsheet_survey }
import ./types_files { with_types }

test "place ranks the villages, and a gap neither helps nor hurts" with scenarios {
  with_atlas(line_survey, () => {
    visitor = "question,answer\napple,Bätzi\nonion,Bölle\nsnow,schniie\n"
    expect run_command("place atlas -", input: visitor) == printed([
      "village   alike  agree  differ",
      "Cham     100.0%      2       0",
      "Dorf      66.6%      2       1",
      "Au         0.0%      0       3",
      "Bach       0.0%      0       2",
    ])
    expect run_command("place atlas - --top 1 --min-compared 3", input: visitor)
      == printed(["village  alike  agree  differ", "Dorf     66.6%      2       1"])
    expect run_command("place atlas -", input: "question,answer\nsnow,\n")
      == printed(["No village answered enough of the same questions."])
  })
}

test "place warns of a form that nobody uses, and refuses an unknown question" with scenarios {
  with_atlas(line_survey, () => {
    expect run_command("place atlas - --top 1", input: "question,answer\nsnow,schnee\n")
      == CommandResult {
        stdout: "village  alike  agree  differ\nAu        0.0%      0       1\n",
        stderr: "dialectmap: warning: no village says \"schnee\" for \"snow\"\n",
      }

    expect run_command("place atlas -", input: "question,answer\npear,Bire\n")
      == refused("standard input, line 2: there's no question \"pear\"")
  })
}

test "place warns of every form that nobody uses" with scenarios {
  with_atlas(line_survey, () => {
    visitor = "question,answer\nsnow,x|schneie|y\nonion,z\n"
    expect run_command("place atlas -", input: visitor).stderr.lines() == [
      "dialectmap: warning: no village says \"x\" for \"snow\"",
      "dialectmap: warning: no village says \"y\" for \"snow\"",
      "dialectmap: warning: no village says \"z\" for \"onion\"",
    ]
  })
}

test "place compares the visitor's types with the villages'" with scenarios {
  with_types(() => {
    visitor = "question,answer\nbutter,anke\nonion,Ziibele\ncrust,NA\n"
    expect run_command("place atlas - --types types.csv", input: visitor) == printed([
      "village   alike  agree  differ",
      "Au       100.0%      2       0",
      "Berg     100.0%      2       0",
      "Dorf      50.0%      1       1",
      "Feld      50.0%      1       1",
      "Egg        0.0%      0       2",
    ])
  })
}

test "a type that no village has is compared like any other" with scenarios {
  with_atlas(spreadsheet_survey, () => {
    scenarios.write_file("types.csv", "question;form;type\napple core;Bätzi;Bütschgi\n")
    visitor = "question,answer\napple core,Bätzi\nonion,Belle\ncrust,Mutsch\n"
    expect run_command("place atlas - --types types.csv", input: visitor) == warned(
      ["no village has the type \"Belle\" for \"onion\""],
      [
        "village  alike  agree  differ",
        "Cham     66.6%      2       1",
        "Berg     50.0%      1       1",
        "Au       33.3%      1       2",
        "Dorf     33.3%      1       2",
      ],
    )
  })
}

test "place warns once of a type that no village has, even if it's a village's form"
    with scenarios {
  with_types(() => {
    scenarios.write_file("odd.csv", "question,form,type\nbutter,x|y,Aahe\nbutter,Aahe,Anke\n")
    visitor = "question,answer\nbutter,x|Aahe|y\n"
    expect run_command("place atlas - --types odd.csv --top 1", input: visitor) == warned(
      ["no village has the type \"Aahe\" for \"butter\""],
      ["village   alike  agree  differ", "Au       100.0%      1       0"],
    )
  })
}
