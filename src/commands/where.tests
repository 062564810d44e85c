// What `where` lists, by forms and by types.
import server/scenarios { run_command }
import ../main { printed, refused, with_atlas }
import ./surveys { line_survey, spreadsheet_survey }
import ./types_files { with_types }

test "where lists a form's villages, including those that have another too" with scenarios {
  with_atlas(line_survey, () => {
    expect run_command("where atlas apple Bütschgi")
      == printed(["Bütschgi: 2 villages", "  Cham, Dorf"])
    expect run_command("where atlas snow")
      == printed(["schneie: 1 village", "  Au", "schniie: 1 village", "  Dorf"])
    expect run_command("where atlas apple Ürbsi")
      == refused("no village says \"Ürbsi\" for \"apple\"")
    expect run_command("where atlas pear") == refused("there's no question \"pear\"")
    expect run_command("questions atlas") == printed([
      "question  runs  forms",
      "apple        3  Bütschgi, Gröibschi, Bätzi",
      "onion        2  Bölle, Zibele",
      "snow         4  schneie, schniie",
    ])
  })
}

test "where takes two forms as show prints them, and lists each" with scenarios {
  with_atlas(line_survey, () => {
    expect run_command("where atlas apple 'Bätzi|Bütschgi'")
      == printed(["Bätzi: 1 village", "  Cham", "Bütschgi: 2 villages", "  Cham, Dorf"])
  })
}

test "where lists several forms in the order that they were asked for" with scenarios {
  with_atlas(spreadsheet_survey, () => {
    expect run_command("where atlas 'apple core' 'Gröibschi|Bütschgi'")
      == printed(["Gröibschi: 2 villages", "  Au, Berg", "Bütschgi: 2 villages", "  Cham, Dorf"])
  })
}

test "where has a line for each stretch of the chain" with scenarios {
  apart = "village,latitude,longitude,q,r,s\nA,47,8,x,a,a\nB,47,9,y,a,b\nC,47,10,x,b,b\n"
  with_atlas(apart, () => {
    expect run_command("where atlas q")
      == printed(["x: 2 villages", "  A", "  C", "y: 1 village", "  B"])
  })
}

test "where lists types, with the forms that each gathers" with scenarios {
  with_types(() => {
    expect run_command("where atlas onion --types types.csv") == printed([
      "Bölle: 3 villages (Belle, Bölle, Zibölle)",
      "  Dorf, Egg, Feld",
      "Zibele: 3 villages (Zibele, Zibölle, Ziibele)",
      "  Au, Berg",
      "  Feld",
    ])

    // Berg has two of the type's forms, and no village says "anke".
    expect run_command("where atlas butter 'Putter|Anke' --types types.csv") == printed([
      "Putter: 1 village",
      "  Egg",
      "Anke: 3 villages (Anke, Aahe, Angge)",
      "  Au, Berg, Dorf",
    ])

    for form in ["Angge", "anke", "?"] {
      expect run_command("where atlas butter {form} --types types.csv")
        == refused("no village has the type \"{form}\" for \"butter\"")
    }
  })
}

test "rows apply once, and not at all to the type that where is asked for" with scenarios {
  with_types(() => {
    scenarios.write_file("once.csv", "question,form,type\nbutter,Aahe,Angge\nbutter,Angge,Anke\n")
    expect run_command("where atlas butter --types once.csv") == printed([
      "Anke: 2 villages (Anke, Angge)",
      "  Au, Berg",
      "Angge: 1 village (Aahe)",
      "  Dorf",
      "Putter: 1 village",
      "  Egg",
      "Schmalz: 1 village",
      "  Feld",
    ])

    expect run_command("where atlas butter Angge --types once.csv")
      == printed(["Angge: 1 village (Aahe)", "  Dorf"])
  })
}

test "where has nothing to list if every form is dropped, and no form can break a heading"
    with scenarios {
  with_atlas("village,latitude,longitude,q,r\nA,47,8,?,x\u{1b}y\n", () => {
    scenarios.write_file("types.csv", "question,form,type\n,?,\nr,x\u{1b}y,T\n")
    expect run_command("where atlas q --types types.csv")
      == printed(["No village answered that question."])
    expect run_command("where atlas r --types types.csv")
      == printed(["T: 1 village (x\u{fffd}y)", "  A"])
  })
}
