// How a village or a question is found by its name, wherever one is given.
import csv
import random
import server/scenarios { CommandResult, run_command }
import ../main { exported_cells, printed, ranking, refused, with_atlas }
import ./spelling { pasted }
import ./surveys { line_survey, pasted_survey }

test "a village or a question has to be named in full, and in its own case" with scenarios {
  with_atlas(line_survey, () => {
    for name in ["Cha", "cham", "Ch am", "Cham\u{200c}", " ", ""] {
      expect run_command("show atlas '{name}'") == refused("there's no village \"{name}\"")
      expect run_command("boundaries atlas --village '{name}'")
        == refused("there's no village \"{name}\"")
    }

    for name in ["app", "Apple", "ap ple", "apple\u{200c}", " ", ""] {
      expect run_command("where atlas '{name}'") == refused("there's no question \"{name}\"")
    }
  })
}

test "a village is found by its name as it's typed, whose umlaut is one character" with scenarios {
  marked = "village,latitude,longitude,q\nZu\u{308}rich,47,8,x\n"
  with_atlas(marked, () => {
    expect run_command("show atlas Zürich") == printed(["question,answer", "q,x"])
  })
}

// Ways to encode one name, whose u has an umlaut and a dot below.
const spellings: List<Text> = [
  "B\u{1ee5}\u{308}el",
  "B\u{fc}\u{323}el",
  "Bu\u{323}\u{308}el",
  "Bu\u{308}\u{323}el",
]

test "wherever a name is given, the encoding of its accents doesn't matter" with scenarios {
  written = each(spellings)
  text = "village,latitude,longitude,Buel,{written}\nBuel,47,8,a,b\n{written},47,9,c,d\n"
  with_atlas(text, () => {
    expect run_command("export atlas") == CommandResult { stdout: text }
    for typed in spellings {
      expect run_command("show atlas {typed}")
        == printed(["question,answer", "Buel,c", "{written},d"])
      expect ranking("boundaries atlas --village {typed}").map(words => words[0]) == [written]
      expect run_command("boundaries atlas --village {typed} --reach 1")
        == printed(["{written} has no neighbor."])
      expect run_command("where atlas {typed} d") == printed(["d: 1 village", "  {written}"])
      expect run_command("draw atlas -q {typed}").stdout.contains(">d (1)<")
      expect ranking("place atlas - --top 1", "question,answer\n{typed},d\n")
        == [[written, "100.0%", "1", "0"]]
      expect run_command("place atlas -", input: "question,answer\n{written},d\n{typed},b\n")
        == refused("standard input, line 3: \"{typed}\" is there twice")
    }
  })
}

test "names that look the same are one name" with scenarios {
  with_atlas(pasted_survey, () => {
    expect run_command("where atlas onion") == printed([
      "Bölle: 3 villages",
      "  Berg 2, Dorf, Dorf 2",
      "Zibele: 2 villages",
      "  Au, Au 2",
    ])

    twice = "village,latitude,longitude,butter\nWil,47.46,9.04,Putter\nWil ,47.60,8.51,Anke\n"
    scenarios.write_file("twice.csv", twice)
    expect run_command("build twice.csv --out other")
      == refused("twice.csv, line 3: there's already a village \"Wil \"")
  })
}

// The name, with invisible characters anywhere and perhaps spaces around it.
fn padded(edit rng: random.Rng, name: Str) -> Text {
  spaces = ["", " ", "\u{a0} "]
  (before, after) = (spaces[rng.below(3)], spaces[rng.below(3)])
  pasted(edit rng, "{before}{name}{after}")
}

test "wherever a name is given, invisible characters and spaces around it don't count" (seed: u32)
    with scenarios {
  var rng = random.new(seed)
  (village, question) = (padded(edit rng, "St. Gallen"), padded(edit rng, "Ba\u{308}r"))
  (typed_village, typed_question) = (padded(edit rng, "St. Gallen"), padded(edit rng, "Bär"))
  text = "village,latitude,longitude,q,{question}\nSt.Gallen,47,8,a,b\n{village},47,9,c,d\n"
  with_atlas(text, () => {
    expect exported_cells() == csv.rows(text, ',')
    for (command, spelled, typed) in [
      ("show atlas", village, typed_village),
      ("boundaries atlas --village", village, typed_village),
      ("where atlas", question, typed_question),
      ("forms atlas", question, typed_question),
      ("draw atlas -q", question, typed_question),
    ] {
      expected = run_command("{command} '{spelled}'")
      expect expected.exit_code == 0 and run_command("{command} '{typed}'") == expected
    }

    expect run_command("where atlas '{typed_question}' x")
      == refused("no village says \"x\" for \"{question}\"")
    scenarios.write_file("types.csv", "question,form,type\n{typed_question},e,d\n")
    visitor = "question,answer\n{typed_question},e\n"
    homes = run_command("place atlas - --types types.csv --top 1", input: visitor)
    expect homes.stderr == "" and homes.stdout.contains("\n{village}  100.0%")

    blank = padded(edit rng, "")
    for (changed, message) in [
      ("{text}{typed_village},47,10,,", "4: there's already a village \"{typed_village}\""),
      ("{text}{blank},47,10,,", "4: the village has no name"),
      (text.replace(",q,", ",{typed_question},"), "1: there's already a question \"{question}\""),
      (text.replace(",q,", ",{blank},"), "1: a question has no name"),
    ] {
      scenarios.write_file("bad.csv", changed)
      expect run_command("build bad.csv -o bad") == refused("bad.csv, line {message}")
    }
  })
}
