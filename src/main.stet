// The command line. This is the only module that reads or writes files.
import cli
import io
import system
import ./answers { Tally }
import ./boundaries { Boundary }
import ./chain
import ./distances { Distances }
import ./drawing
import ./index { Index, Question, Unreadable }
import ./land { Border, Land, Reach }
import ./placing { Reply }
import ./reports { Unknown }
import ./survey { Mistake, Survey }
import ./terms { Terms }
import ./types

// Packs a dialect survey as runs, and answers questions from them.
type Command =
  | build(survey: cli.File, Build)           // pack a survey, which is a CSV file, as an index
  | export(index: cli.File)                  // print the whole survey again, as CSV
  | show(index: cli.File, village: Text)     // print one village's answers, as CSV
  | chain(index: cli.File)                   // list the villages in the chain's order
  | questions(index: cli.File, ByType)       // list the questions, with their forms and runs
  | forms(index: cli.File, question: Text?)  // print a types file to edit, as CSV
  // list where a form is used, or each form
  | where(index: cli.File, question: Text, form: Text?, ByType)
  // list the neighbors that differ most
  | boundaries(index: cli.File, Focus, Ranking, Neighbors, ByType)
  | draw(index: cli.File, Draw, Neighbors, ByType)  // print a map of the boundaries, as SVG
  | place(index: cli.File, answers: cli.FileOrDash, Ranking, ByType)  // find a visitor's home

data Build {
  out: cli.File,  // the index to write
}

data Draw {
  question: Text?,  // map the forms of just this question
  // leave out pairs that rest on fewer than N questions, by default half of the most that any does
  min_compared: Positive?,
} where question is none or min_compared is none, "--min-compared can't be given with --question"

data Focus {
  village: Text?,  // list just this village's neighbors
}

data Ranking {
  top: Positive = 10,  // how many to list
  // leave out those that rest on fewer than N questions, by default half of the most that any does
  min_compared: Positive?,
}

data Neighbors {
  reach: Reach?,  // how far a village's land extends, by default found from the villages' spacing
}

data ByType {
  types: cli.File?,  // a CSV file that groups forms into types, such as `forms` prints
}

type Positive = Int where it >= 1

Command is cli.Cli
Draw is cli.Cli { question as "-q --question NAME" }
Focus is cli.Cli { village as "--village NAME" }
Ranking is cli.Cli
Neighbors is cli.Cli { reach as "--reach KM" }
ByType is cli.Cli { types as "--types FILE" }
Build is cli.Cli { out as "-o --out INDEX" }

// No other command changes a file.
claim never uses files except [files.read, build]

// Something that's wrong with the files or names that the user gave.
type Refusal { message: Text }

fn read_text<T>(name: Str, contents: [u8], parse: fn(Str) -> T fails Mistake) -> T {
  text = contents.utf8() else fail Refusal { message: "{name} isn't UTF-8 text" }
  parse(text) catch e {
    fail Refusal { message: "{name}, line {e.line}: {e.message}" }
  }
}

fn check_distinct(input: cli.File, out: cli.File) {
  claim if succeeds { io.is_same_file(input.path(), out.path()) returned false }

  if io.is_same_file(input.path(), out.path()) {
    fail Refusal { message: "--out would overwrite {input.text()}" }
  }
}

// A pipe or a device isn't read, since that could wait forever or use up its input.
fn check_replaceable(out: cli.File) {
  if io.stat(out.path())?.kind != :file { return }
  existing = io.open(out.path())
  if existing.size() > 0 and existing.read_exact(0, index.magic.size) != index.magic.bytes {
    fail Refusal { message: "{out.text()} isn't an index, so it wasn't replaced" }
  }
}

fn build(file: cli.File, out: cli.File) -> Text {
  // What's saved is an index of the survey that was read. It keeps the survey's order, or has fewer
  // runs than that would, and no reversal would save another.
  claim before io.save(_, saved, _) {
    any survey.parse(_) returned given {
      any Index.encode(made) returned contents {
        contents == saved
          and made.holds(given)
          and earns_its_order(made, given)
          and chain.is_settled_in(given, made.chain)
      }
    }
  }

  // It's saved in one step, and only after checking that this won't replace the survey.
  claim before io.save(path, _, is_durable) {
    is_durable and path == out.path() and check_distinct(file, out) returned _
  }

  // It has looked at what it would replace. If that's a file, it was empty or an index.
  claim before io.save(path, _, _) {
    any io.stat(seen) returned found {
      seen == path and every contents: List<u8> {
        if found?.kind == :file and io.holds(path.display(), contents) {
          contents.size == 0 or not index.is_foreign(contents)
        }
      }
    }
  }

  claim io.save.calls.size <= 1
  claim if succeeds { io.save returned _ }
  claim never uses files except [files.read, io.save]

  check_distinct(file, out)
  given = read_text(file.text(), io.read(file.path()), text => survey.parse(text))
  distances = Distances(given)
  arranged = chain.arrange(distances)
  atlas = Index(given, arranged.rows)

  // The chain's totals are the survey's runs, in the new order and in the old one.
  proof chain.total_is_the_surveys(distances, given, arranged.rows)
  proof chain.total_is_the_surveys(distances, given, range_list(0, given.villages.size))
  proof chain.is_settled_in_the_survey(distances, given, arranged.rows)

  // The claims of `Distances.new`, `arrange` and `Index.new` say that these agree, but it costs
  // little to check.
  if atlas.run_count() != arranged.runs { panic("the distances disagree with the packed runs") }
  encoded = atlas.encode()

  // This comes last, since a file may have been put there during a long build.
  check_replaceable(out)
  io.save(out.path(), encoded)
  reports.built(given, arranged, encoded.size)
}

spec fn earns_its_order(atlas: Index, given: Survey) -> Bool {
  survey_order = range_list(0, given.villages.size)
  atlas.chain == survey_order
    or given.runs_in_order(atlas.chain) < given.runs_in_order(survey_order)
}

fn warn(message: Str) {
  Log.line("dialectmap: warning: {system.unquoted_line(message)}")
}

// Returns the user's choice, or else the default for these results, and says what that leaves out.
fn min_compared(chosen: Positive?, tallies: [Tally], singular: Str, plural: Str) -> Int {
  if chosen is some(least) { return least }
  least = answers.default_min_compared(tallies)
  left_out = tallies.count(tally => 0 < tally.compared() < least)
  if left_out > 0 {
    warn(reports.left_out(left_out.with_noun(singular, plural), least))
  }

  least
}

fn warn_of_groups(land: Land, borders: [Border]) {
  if land.is_reach_chosen { return }
  count = land.group_count(borders)
  if count > 1 { warn(reports.separate_groups(count)) }
}

// Warns of separate groups and of villages with no neighbor, once the runs are known to be
// readable. `chosen` is the value of --min-compared.
fn rank_neighbors(
  atlas: Index,
  land: Land,
  questions: [Question],
  chosen: Positive?,
) -> List<Boundary> {
  borders = land.borders()
  all = boundaries.measure(atlas, borders, questions)
  warn_of_groups(land, borders)
  isolated = land.isolated_rows(borders)
  if atlas.villages.size > 1 and not isolated.is_empty() { warn(reports.isolated(atlas, isolated)) }
  rank_pairs(all, chosen)
}

// The default for --min-compared, and its warning, go by just these pairs.
fn rank_pairs(pairs: [Boundary], chosen: Positive?) -> List<Boundary> {
  tallies = pairs.map(each => each.tally)
  boundaries.rank(pairs, min_compared(chosen, tallies, "pair of neighbors", "pairs of neighbors"))
}

fn list_boundaries(
  take stored: Index,
  terms: Terms,
  focus: Focus,
  ranking: Ranking,
  reach: Reach?,
) -> Text {
  atlas = terms.of_index(stored)
  if focus.village is some(name) { return list_neighbors(atlas, name, ranking, reach) }
  ranked = rank_neighbors(atlas, Land(atlas.villages, reach), atlas.questions, ranking.min_compared)
  reports.sharpest(atlas, ranked.first_items(ranking.top))
}

fn list_neighbors(atlas: Index, village: Str, ranking: Ranking, reach: Reach?) -> Text {
  row = reports.find_village(atlas, village)
  land = Land(atlas.villages, reach)
  borders = land.borders()
  pairs = boundaries.of_village(atlas, borders, row)
  warn_of_groups(land, borders)
  if pairs.is_empty() { return reports.no_neighbor(atlas, row) }
  reports.sharpest(atlas, rank_pairs(pairs, ranking.min_compared).first_items(ranking.top), row)
}

fn draw(take stored: Index, terms: Terms, options: Draw, reach: Reach?) -> Text {
  atlas = terms.of_index(stored)
  land = Land(atlas.villages, reach)
  if options.question is some(name) {
    asked = reports.find_question(atlas, name)
    return drawing.map(atlas, land, rank_neighbors(atlas, land, [asked], chosen: 1), asked)
  }

  ranked = rank_neighbors(atlas, land, atlas.questions, options.min_compared)
  drawing.map(atlas, land, ranked, none)
}

fn place(take stored: Index, terms: Terms, take given: List<Reply>, ranking: Ranking) -> Text {
  replies = terms.of_replies(stored, given)
  atlas = terms.of_index(stored)
  for reply in replies {
    for form in placing.unheard_forms(atlas, reply) {
      warn(terms.unheard(form, atlas.questions[reply.question].name))
    }
  }

  all = placing.measure(atlas, replies)
  least = min_compared(ranking.min_compared, all.map(each => each.tally), "village", "villages")
  reports.homes(atlas, placing.rank(all, least).first_items(ranking.top))
}

// Runs are unpacked as they're needed, so `query` can find damage too.
fn ask(
  file: cli.File,
  query: fn(take Index) -> Text fails Unreadable | Unknown | Refusal | io.Error,
) -> Text {
  query(index.decode(io.read(file.path()))) catch Unreadable(reason) {
    fail Refusal { message: "{file.text()} {reason.message}" }
  }
}

fn read_terms(atlas: Index, by_type: ByType) -> Terms {
  file = by_type.types else return :forms
  questions = atlas.questions.map(question => question.name)
  :types(read_text(file.text(), io.read(file.path()), text => types.parse(questions, text)))
}

fn read_replies(atlas: Index, visitor: cli.FileOrDash) -> List<Reply> {
  name = visitor.file()?.text() else "standard input"
  contents = io.reader_or_stdin(visitor.path()).read_all()
  read_text(name, contents, text => placing.parse_replies(atlas, text))
}

// Returns what to print.
fn run(command: Command) -> Text {
  match command {
    :build(file, options) => build(file, options.out)
    :export(file) => ask(file, atlas => atlas.to_survey().to_csv())
    :show(file, village) => ask(file, atlas => reports.village_answers(atlas, village))
    :chain(file) => ask(file, atlas => reports.village_order(atlas))
    :questions(file, by_type) =>
      ask(file, atlas => reports.questions(atlas, read_terms(atlas, by_type)))
    :forms(file, question) => ask(file, atlas => reports.starter_types(atlas, question))
    :where(file, question, form, by_type) =>
      ask(file, atlas => reports.where_used(atlas, read_terms(atlas, by_type), question, form))
    :boundaries(file, focus, ranking, neighbors, by_type) => ask(file, atlas => {
      list_boundaries(atlas, read_terms(atlas, by_type), focus, ranking, neighbors.reach)
    })
    :draw(file, options, neighbors, by_type) =>
      ask(file, atlas => draw(atlas, read_terms(atlas, by_type), options, neighbors.reach))
    :place(file, visitor, ranking, by_type) => ask(file, atlas => {
      // A mistake in the visitor's file is reported before one in the types file.
      replies = read_replies(atlas, visitor)
      place(atlas, read_terms(atlas, by_type), replies, ranking)
    })
  }
}

fn report_error(message: Str) -> u8 { io.report(1, "dialectmap: {system.unquoted_line(message)}") }

fn main() -> u8 {
  command = cli.read<Command>("dialectmap") catch e { return cli.report(e) }
  output = run(command) catch failure {
    return match failure {
      Refusal(refusal) => report_error(refusal.message)
      Unknown(unknown) => report_error(unknown.message)
      io.Error(error) => report_error("{error}")
    }
  }

  io.with_stdout(add => add(output)) catch e { return report_error("output was lost: {e}") }
  0
}
