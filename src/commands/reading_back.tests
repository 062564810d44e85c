// What `export` and `show` read back from an index, and how a damaged one is refused.
import crc
import csv
import server/scenarios { CommandResult, run_command }
import ../index { Index }
import ../main { index_bytes, printed, ranking, refused, warnings, with_atlas }
import ../survey { Survey }
import ./surveys { line_survey, other_survey, spreadsheet_survey }

test "export and show read the answers back" with scenarios {
  with_atlas(line_survey, () => {
    expect run_command("export atlas") == CommandResult { stdout: line_survey }
    expect run_command("show atlas Cham")
      == printed(["question,answer", "apple,Bätzi|Bütschgi", "onion,Bölle", "snow,"])
    expect run_command("show atlas Rom") == refused("there's no village \"Rom\"")
  })
}

test "a spreadsheet's survey reads back with commas, LF and the quotes that it then needs"
    with scenarios {
  with_atlas(spreadsheet_survey, () => {
    expect run_command("export atlas") == printed([
      "village,latitude,longitude,apple core,onion,crust",
      "Au,47.00,8.0,Gröibschi,Zibele,Mutsch",
      "Cham,47.20,8.0,Bätzi | Bütschgi,Bölle,Mutsch",
      "Berg,47.10,8.0,Gröibschi,,Mutsch",
      "Dorf,47.30,8.0,Bütschgi,Bölle,\"Gupf (old, rare)\"",
    ])

    expect run_command("show atlas Berg")
      == printed(["question,answer", "apple core,Gröibschi", "onion,", "crust,Mutsch"])
  })
}

test "odd cells are one form or none in a query, and still read back as written" with scenarios {
  odd = "village,latitude,longitude,q,none\nA,47,8,ä,\nB,47,9, a\u{308} |ä,|\nC,47,10, | , \nD,47,11,ä,\n"
  with_atlas(odd, () => {
    expect run_command("export atlas") == CommandResult { stdout: odd }
    expect run_command("show atlas B") == printed(["question,answer", "q, a\u{308} |ä", "none,|"])
    expect run_command("chain atlas") == printed(["1  A", "2  D", "3  B", "4  C"])
    expect run_command("where atlas q") == printed(["ä: 3 villages", "  A, D, B"])
    expect run_command("where atlas none") == printed(["No village answered that question."])
    expect run_command("where atlas none ä") == refused("no village says \"ä\" for \"none\"")
    expect ranking("boundaries atlas") == [["A", "B", "75.8", "0.0%", "0", "1"]]
    expect ranking("place atlas -", "question,answer\nq,ä\nnone,|\n").map(words => words.join(" "))
      == ["A 100.0% 1 0", "B 100.0% 1 0", "D 100.0% 1 0"]
  })
}

test "control characters in a survey can't break a listing" with scenarios {
  odd = "village,latitude,longitude,q\n\"A\nB\",47,8,x\u{1b}y\n"
  with_atlas(odd, () => {
    expect run_command("where atlas q") == printed(["x\u{fffd}y: 1 village", "  A\u{fffd}B"])
    expect run_command("chain atlas") == printed(["1  A\u{fffd}B"])
    expect run_command("boundaries atlas --village 'A\nB'")
      == printed(["A\u{fffd}B has no neighbor."])
    expect run_command("export atlas") == CommandResult { stdout: odd }
  })
}

test "an earlier version's index reads back, even if its survey would now be refused"
    with scenarios {
  villages =
    ["Wil", "Wil ", "\u{ad}"].map(name => survey.Village { name, latitude: "47", longitude: "8" })
  cells: List<Text> = ["a\u{200b}", "\u{feff}", "b,,,,\n,,,,c"]
  columns =
    ["q", "q "].map(question => survey.Column { question, answers: cells, cells: [0, 1, 2] })
  given = Survey { villages, columns }
  with_atlas(line_survey, () => {
    scenarios.write_file("old", Index(given, [2, 0, 1]).encode())
    expect run_command("export old") == CommandResult { stdout: given.to_csv() }
    for row, village in villages {
      shown = run_command("show old '{village.name}'").stdout
      expect csv.rows(shown, ',')[1..].map(line => line[1]) == [cells[row], cells[row]]
    }

    scenarios.write_file("types.csv", run_command("forms old").stdout)
    expect run_command("questions old --types types.csv") == run_command("questions old")
  })
}

test "a file that isn't a whole index is refused" with scenarios {
  with_atlas(line_survey, () => {
    file = index_bytes()
    scenarios.write_file("cut", file[..file.size - 1])
    expect run_command("export cut") == refused("cut is damaged, so build it again")
    scenarios.write_file("begun", "DMAP, cut short")
    expect run_command("chain begun") == refused("begun is damaged, so build it again")
    expect run_command("export survey.csv") == refused("survey.csv isn't a dialect map index")
  })
}

// Saves the index as `bad`, with some bytes replaced and a correct checksum.
fn write_damaged(before: [u8], after: [u8]) {
  file = index_bytes()
  body = file[4..file.size - 4].replace(before, after)
  scenarios.write_file("bad", concat([file[..4], body, crc.crc32(0, body).le_bytes()]))
}

// The only run of `other_survey` is the byte before its list of answers. It now covers two
// villages.
fn write_damaged_run() { write_damaged("\u{0}aFÜrbsi", "\u{1}aFÜrbsi") }

test "damage behind a correct checksum is refused, at once or when the runs are read"
    with scenarios {
  is_in_run = each(false, true)
  command = each(
    "export bad",
    "show bad Au",
    "questions bad",
    "forms bad",
    "where bad apple",
    "boundaries bad",
    "boundaries bad --village Au",
    "draw bad",
    "draw bad -q apple",
    "place bad -",
  )
  with_atlas(other_survey, () => {
    if is_in_run { write_damaged_run() } else { write_damaged("47", "4\u{1}") }

    // This is the only command that reads no runs.
    expect run_command("chain bad").exit_code == if is_in_run { 0 } else { 1 }
    expect run_command(command, input: "question,answer\napple,Ürbsi\n")
      == refused("bad is damaged, so build it again")
  })
}

test "place has warned of a form that nobody uses by the time that it finds a damaged run"
    with scenarios {
  with_atlas(other_survey, () => {
    write_damaged_run()
    refusal = refused("bad is damaged, so build it again")
    warning = warnings(["no village says \"x\" for \"apple\""])
    expect run_command("place bad -", input: "question,answer\napple,x\n")
      == CommandResult { ..refusal, stderr: warning + refusal.stderr }
  })
}
