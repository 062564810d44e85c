// What `build` prints and refuses, and which files it replaces.
import server/scenarios { check_all_or_nothing, check_concurrent, run_command }
import ../main { index_bytes, printed, refused, with_atlas }
import ./surveys {
  cross_survey, line_survey, other_survey, pasted_survey, patchy_survey, slipped_survey,
  spelled_survey, spreadsheet_survey,
}
import ./types_files { spelled_types }

test "build chains the villages, and says how many runs that saved" with scenarios {
  with_atlas(line_survey, () => {
    expect run_command("build survey.csv -o atlas") == printed([
      "Runs in the survey's order  12",
      "After chaining               9",
      "After 0 reversals            9",
      "Packed 4 villages and 3 questions into 183 bytes.",
    ])
    expect run_command("chain atlas") == printed(["1  Cham", "2  Dorf", "3  Au", "4  Bach"])
  })
}

test "the summary has the runs after each stage, and the size of the index" with scenarios {
  (text, summary) = each(
    (
      patchy_survey,
      printed([
        "Runs in the survey's order  20",
        "After chaining              20",
        "After 0 reversals           20",
        "Packed 6 villages and 5 questions into 256 bytes.",
      ]),
    ),
    (
      slipped_survey,
      printed([
        "Runs in the survey's order  10",
        "After chaining              10",
        "After 0 reversals           10",
        "Packed 6 villages and 3 questions into 219 bytes.",
      ]),
    ),
    (
      spelled_survey,
      printed([
        "Runs in the survey's order  13",
        "After chaining              13",
        "After 0 reversals           13",
        "Packed 5 villages and 3 questions into 233 bytes.",
      ]),
    ),
    (
      cross_survey,
      printed([
        "Runs in the survey's order  21",
        "After chaining              18",
        "After 0 reversals           18",
        "Packed 6 villages and 4 questions into 296 bytes.",
      ]),
    ),
    (
      spreadsheet_survey,
      printed([
        "Runs in the survey's order  10",
        "After chaining               8",
        "After 0 reversals            8",
        "Packed 4 villages and 3 questions into 210 bytes.",
      ]),
    ),
  )
  with_atlas(text, () => {
    expect run_command("build survey.csv --out atlas") == summary
  })
}

test "a build that's refused changes no file" with scenarios {
  with_atlas(line_survey, () => {
    scenarios.write_file("short.csv", "village,latitude,longitude,apple\nAu,47,8\n")
    scenarios.write_file("latin1.csv", [u8(0xfc)])
    expect run_command("build short.csv -o atlas")
      == refused("short.csv, line 2: expected 4 cells, but found 3")
    expect run_command("build latin1.csv -o atlas") == refused("latin1.csv isn't UTF-8 text")
    expect run_command("build none.csv -o atlas") == refused("\"none.csv\": no such file or folder")
    expect run_command("build survey.csv -o ./survey.csv")
      == refused("--out would overwrite survey.csv")
    expect run_command("build survey.csv").exit_code == 2
    expect scenarios.read_file("survey.csv") == line_survey
    expect run_command("export atlas").stdout == line_survey
  })
}

const ditto_survey = """
  village\tlatitude\tlongitude\tbutter\tonion
  Au\t47.0\t8.0\tAnke\tZibele
  Berg\t47.1\t8.0\t"\tZibele
  Dorf\t47.2\t8.0\t"\tBölle
  Egg\t47.3\t8.0\tPutter\tBölle

  """

test "ditto marks don't swallow a village" with scenarios {
  with_atlas(line_survey, () => {
    scenarios.write_file("ditto.tsv", ditto_survey)
    expect run_command("build ditto.tsv --out atlas") == refused(
      "ditto.tsv, line 3: a stray quote may have joined rows, since an answer has a line break and a whole row's separators"
    )
    expect run_command("export atlas").stdout == line_survey
  })
}

test "build doesn't replace a types file or another survey" with scenarios {
  (name, text) = each(("types.csv", spelled_types), ("other.csv", other_survey))
  with_atlas(line_survey, () => {
    scenarios.write_file(name, text)
    expect run_command("build survey.csv --out {name}")
      == refused("{name} isn't an index, so it wasn't replaced")
    expect scenarios.read_file(name) == text
  })
}

test "build replaces a damaged index" with scenarios {
  with_atlas(pasted_survey, () => {
    scenarios.write_file("atlas", "DMAP, cut short")
    expect run_command("build survey.csv --out atlas") == printed([
      "Runs in the survey's order  13",
      "After chaining              13",
      "After 0 reversals           13",
      "Packed 6 villages and 3 questions into 279 bytes.",
    ])
  })
}

test "build replaces a file just if it's empty, or other commands take it for an index" (
  kept: u8,
  lead: u8,
  tail: List<u8>,
) with scenarios {
  with_atlas(line_survey, () => {
    built = index_bytes()

    // Some or all of an index, which may have something before or after it.
    part = built[..[0, 1, 3, 4, 5, built.size - 1, built.size][kept % 7]]
    contents = concat([["", "", "", "\n", "\u{feff}"][lead % 5], part, tail])
    scenarios.write_file("out", contents)
    is_foreign = run_command("export out") == refused("out isn't a dialect map index")
    result = run_command("build survey.csv -o out")
    if is_foreign and not contents.is_empty() {
      expect result == refused("out isn't an index, so it wasn't replaced")
      expect scenarios.read_file_bytes("out") == contents
    } else {
      expect result.exit_code == 0 and scenarios.read_file_bytes("out") == built
    }
  })
}

test "whatever fails in a build, the index is the old one or the new one" with scenarios {
  with_atlas(line_survey, () => {
    scenarios.write_file("other.csv", other_survey)
    check_all_or_nothing("build other.csv -o atlas", reads: ["export atlas"])
  })
}

test "two commands at once act as if one ran after the other" with scenarios {
  second = each("build survey.csv -o atlas", "export atlas")
  with_atlas(line_survey, () => {
    scenarios.write_file("other.csv", other_survey)
    check_concurrent("build other.csv -o atlas", second)
  })
}
