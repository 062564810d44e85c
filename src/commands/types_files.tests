// The types files that the tests of several commands use, and a plain model of what they mean.
import random
import server/scenarios
import ../index { Index, Question }
import ../main { index_bytes, with_atlas }
import ./surveys { spelled_survey }

pub const spelled_types = """
  question,form,type
  butter,Angge|Aahe|anke,Anke
  onion,Ziibele,Zibele
  onion,Belle,Bölle
  onion,Zibölle,Zibele|Bölle
  ,?|NA,

  """

// Runs a test's commands on a machine with the index of `spelled_survey`, and types.csv.
pub fn with_types(scene: fn()) {
  with_atlas(spelled_survey, () => {
    scenarios.write_file("types.csv", spelled_types)
    scene()
  })
}

pub const pasted_types = "question,form,type\nbutter,Angge,Anke\n"

pub const example_types: [u8] = embed "../../examples/types.csv"

// A row of a types file. Each form and type is one letter.
pub data Rule { question: Text, forms: List<Text>, types: Text }

pub const letters: List<Text> = ["a", "b", "c", "d", "e"]

const type_cells: List<Text> = ["", "a", "b", "c", "e", "T", "T|a", "d|U|T"]

// Some forms have a row for every question, some have rows for single ones, and some have none.
fn random_rules(seed: u32, questions: [Question]) -> List<Rule> {
  var rng = random.new(seed), rules = List<Rule>()
  shared = letters.filter(_ => rng.below(4) == 0)
  for name in [""] + questions.map(question => question.name) {
    var forms = copy shared
    if name != "" {
      forms = letters.filter(form => not shared.has(form) and rng.below(3) > 0)
    }

    rng.shuffle(edit forms)
    for some_forms in forms.chunks(1 + rng.below(3)) {
      types = type_cells[rng.below(type_cells.size)]
      rules.push(Rule { question: name, forms: some_forms, types })
    }
  }

  rng.shuffle(edit rules)
  rules
}

pub fn write_types(rules: [Rule]) {
  rows = rules.map(rule => "{rule.question},{rule.forms.join("|")},{rule.types}\n")
  scenarios.write_file("types.csv", "question,form,type\n{rows.join("")}")
}

// Runs a test's commands on a machine with the index of this survey, and random rules in types.csv.
pub fn with_random_types(text: Str, seed: u32, scene: fn(Index, [Rule])) {
  with_atlas(text, () => {
    atlas = index.decode(index_bytes())
    rules = random_rules(seed, atlas.questions)
    write_types(rules)
    scene(atlas, rules)
  })
}

// Replaces each form in a cell with its types, as the owner would in an editor.
pub fn by_hand(rules: [Rule], question: Str, cell: Str) -> Text {
  replaced = cell.split('|').map(piece => {
    form = copy piece.trim()
    rule = rules.first_where(each => {
      (each.question == "" or each.question == question) and each.forms.has(form)
    })

    rule?.types else form
  })

  replaced.join("|")
}
