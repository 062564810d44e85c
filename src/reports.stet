// What each command prints.
import csv
import printf
import unicode
import ./answers
import ./boundaries { Boundary }
import ./chain { Chain }
import ./index { Index, Question }
import ./names { Unknown }
import ./placing { Match }
import ./ranking { Cutoff }
import ./spelling
import ./survey { Survey }
import ./terms { Terms }
import ./types
import ./usage { Usage }

const max_isolated_names = 10

pub fn built(given: Survey, arranged: Chain, file_size: Size) -> Text {
  villages = given.villages.size.with_noun("village", "villages")
  questions = given.columns.size.with_noun("question", "questions")
  reversals = arranged.reversals.with_noun("reversal", "reversals")
  stages: List<List<Text>> = [
    ["Runs in the survey's order", arranged.survey_runs.with_commas()],
    ["After chaining", arranged.linked_runs.with_commas()],
    ["After {reversals}", arranged.runs.with_commas()],
  ]

  unicode.format_table(stages, [:left, :right])
    + "Packed {villages} and {questions} into {file_size.with_commas()} bytes.\n"
}

pub fn village_order(atlas: Index) -> Text {
  var lines = List<List<Text>>()
  for position, row in atlas.chain { lines.push(["{position + 1}", atlas.villages[row].name]) }
  unicode.format_table(lines, [:right])
}

// It's a visitor's file, so that `place` can read it.
pub fn village_answers(atlas: Index, village: Str) -> Text {
  row = atlas.find_village(village)
  var writer = csv.Writer.for_programs(',', line_ending: :lf)
  writer.write_row(placing.headings)
  for at, answer in atlas.answers_of(row) { writer.write_row([atlas.questions[at].name, answer]) }
  writer.take_text()
}

pub fn questions(take stored: Index, terms: Terms) -> Text {
  atlas = terms.of_index(stored)
  var lines: List<List<Text>> = [["question", "runs", "forms"]]
  for question in atlas.questions {
    forms = usage.of_question(atlas, question).map(used => used.form)
    lines.push([question.name, "{atlas.runs_of(question).size}", forms.join(", ")])
  }

  unicode.format_table(lines, [:left, :right])
}

// A types file in which each form is its own type, for one question or for them all.
pub fn starter_types(atlas: Index, only: Str?) -> Text {
  var writer = csv.Writer.for_programs(',', line_ending: :lf)
  writer.write_row(types.headings)
  if only is some(name) {
    write_forms(edit writer, atlas, atlas.find_question(name))
  } else {
    for question in atlas.questions { write_forms(edit writer, atlas, question) }
  }

  writer.take_text()
}

fn write_forms(edit writer: csv.Writer, atlas: Index, question: Question) {
  for used in usage.of_question(atlas, question) {
    writer.write_row([question.name, used.form, used.form])
  }
}

// The form may be several, as in a cell. Without one, it lists them all. It's already in the
// query's terms, so a type isn't itself regrouped.
pub fn where_used(atlas: Index, terms: Terms, question: Str, form: Str?) -> Text {
  asked = atlas.find_question(question)
  var usages = usage.of_question(atlas, terms.of_question(asked))
  if form is some(cell) {
    usages = named_in(cell, usages) catch unused {
      fail Unknown { message: terms.unheard(unused.form, asked.name) }
    }
  }

  if usages.is_empty() { return "No village answered that question.\n" }
  gathered = terms.gathered(atlas, asked, usages)
  usages.map(used => usage_lines(atlas, used, gathered.get(used.form) else [])).join("")
}

type Unused { form: Text }

// Picks out the usage of each of the cell's forms.
fn named_in(cell: Str, usages: [Usage]) -> List<Usage> fails Unused {
  if not answers.is_answered(cell) { fail Unused { form: spelling.without_invisible(cell) } }
  by_form = Map.of(usages, used => (used.form, used))
  answers.forms_in(cell).map(form => by_form.get(form) else fail Unused { form })
}

// A heading, and then a line for each stretch of the chain. For a type, `gathered` has its forms.
fn usage_lines(atlas: Index, used: Usage, gathered: [Text]) -> Text {
  var heading = "{used.form}: {used.village_count().with_noun("village", "villages")}"
  if gathered.any(form => form != used.form) { heading.add(" ({gathered.join(", ")})") }
  var lines = "{printf.replace_control_chars(heading)}\n"
  for stretch in used.stretches {
    names = atlas.chain[stretch.start..stretch.end].map(row => atlas.villages[row].name)
    lines.add("  {printf.replace_control_chars(names.join(", "))}\n")
  }

  lines
}

// Returns a warning, if the cutoff calls for one. The nouns say what was left out.
pub fn left_out(cutoff: Cutoff, singular: Str, plural: Str) -> Text? {
  if cutoff.left_out == 0 { return none }
  results = cutoff.left_out.with_noun(singular, plural)
  "left out {results} with fewer than {cutoff.min_compared.with_commas()} questions to compare"
    + " (see --min-compared)"
}

pub fn isolated(atlas: Index, rows: [Size]) -> Text {
  names = rows.first_items(max_isolated_names).map(row => atlas.villages[row].name).join(", ")
  more = if rows.size > max_isolated_names { ", ..." } else { "" }
  "{rows.size.with_noun("village has", "villages have")} no neighbor: {names}{more}"
}

pub fn separate_groups(count: Size) -> Text {
  "the map falls into {count.with_commas()} separate groups (see --reach)"
}

pub fn no_neighbor(atlas: Index, row: Size) -> Text {
  "{printf.replace_control_chars(atlas.villages[row].name)} has no neighbor.\n"
}

// Each pair is in the survey's order, unless `first_row` is one of them, which then comes first.
pub fn sharpest(atlas: Index, ranked: [Boundary], first_row: Size? = none) -> Text {
  if ranked.is_empty() {
    return "No neighbors answered enough of the same questions.\n"
  }

  var lines: List<List<Text>> = [["village", "neighbor", "km", "unlike", "differ", "agree"]]
  for each in ranked {
    tally = each.tally
    (a, b) = (each.border.a, each.border.b)
    (village, neighbor) = if first_row == b { (b, a) } else { (a, b) }
    lines.push([
      atlas.villages[village].name,
      atlas.villages[neighbor].name,
      each.border.km.to_fixed(1),
      percent(tally.differed, tally.compared()),
      "{tally.differed}",
      "{tally.agreed}",
    ])
  }

  unicode.format_table(lines, [:left, :left, :right, :right, :right, :right])
}

pub fn homes(atlas: Index, matches: [Match]) -> Text {
  if matches.is_empty() { return "No village answered enough of the same questions.\n" }
  var lines: List<List<Text>> = [["village", "alike", "agree", "differ"]]
  for each in matches {
    tally = each.tally
    share = percent(tally.agreed, tally.compared())
    lines.push([atlas.villages[each.row].name, share, "{tally.agreed}", "{tally.differed}"])
  }

  unicode.format_table(lines, [:left, :right, :right, :right])
}

// It rounds down, so that 100% means every question.
fn percent(count: Int, total: Int) -> Text {
  tenths = 1000 * count / total
  "{tenths / 10}.{tenths % 10}%"
}
