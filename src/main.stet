// The command line. This is the only module that reads or writes files.
import cli
import io
import system
import ./chain
import ./csv_file { Mistake }
import ./distances { Distances }
import ./drawing
import ./index { Index, Unreadable }
import ./land { Reach }
import ./names { Unknown }
import ./neighbors { Findings, Scope }
import ./placing { Reply }
import ./ranking { Cutoff }
import ./reports
import ./survey { Survey }
import ./terms { Terms }
import ./types

// Packs a dialect survey as runs, and answers questions from them.
type Command =
  | build(survey: cli.File, Build)           // pack a survey, which is a CSV file, as an index
  | export(index: cli.File)                  // print the whole survey again, as CSV
  | show(index: cli.File, village: Text)     // print one village's answers, as CSV
  | chain(index: cli.File)                   // list the villages in the chain's order
  | questions(index: cli.File, ByType)       // list the questions, with their forms and runs
  | forms(index: cli.File, question: Text?)  // print a types file to edit, as CSV
  // list where a form is used, or each form
  | where(index: cli.File, question: Text, form: Text?, ByType)
  // list the neighbors that differ most
  | boundaries(index: cli.File, Focus, Ranking, Extent, ByType)
  | draw(index: cli.File, Draw, Extent, ByType)  // print a map of the boundaries, as SVG
  | place(index: cli.File, answers: cli.FileOrDash, Ranking, ByType)  // find a visitor's home

data Build {
  out: cli.File,  // the index to write
}

data Draw {
  question: Text?,  // map the forms of just this question
  // leave out pairs that rest on fewer than N questions, by default half of the most that any does
  min_compared: Positive?,
} where question is none or min_compared is none, "--min-compared can't be given with --question"

data Focus {
  village: Text?,  // list just this village's neighbors
}

data Ranking {
  top: Positive = 10,  // how many to list
  // leave out those that rest on fewer than N questions, by default half of the most that any does
  min_compared: Positive?,
}

data Extent {
  reach: Reach?,  // how far a village's land extends, by default found from the villages' spacing
}

data ByType {
  types: cli.File?,  // a CSV file that groups forms into types, such as `forms` prints
}

type Positive = Int where it >= 1

Command is cli.Cli
Draw is cli.Cli { question as "-q --question NAME" }
Focus is cli.Cli { village as "--village NAME" }
Ranking is cli.Cli
Extent is cli.Cli { reach as "--reach KM" }
ByType is cli.Cli { types as "--types FILE" }
Build is cli.Cli { out as "-o --out INDEX" }

// No other command changes a file.
claim never uses files except [files.read, build]

// Something that's wrong with the files or names that the user gave.
type Refusal { message: Text }

fn read_text<T>(name: Str, contents: [u8], parse: fn(Str) -> T fails Mistake) -> T {
  text = contents.utf8() else fail Refusal { message: "{name} isn't UTF-8 text" }
  parse(text) catch e {
    fail Refusal { message: "{name}, line {e.line}: {e.message}" }
  }
}

fn check_distinct(input: cli.File, out: cli.File) {
  claim if succeeds { io.is_same_file(input.path(), out.path()) returned false }

  if io.is_same_file(input.path(), out.path()) {
    fail Refusal { message: "--out would overwrite {input.text()}" }
  }
}

// A pipe or a device isn't read, since that could wait forever or use up its input.
fn check_replaceable(out: cli.File) {
  if io.stat(out.path())?.kind != :file { return }
  existing = io.open(out.path())
  if existing.size() > 0 and existing.read_exact(0, index.magic.size) != index.magic.bytes {
    fail Refusal { message: "{out.text()} isn't an index, so it wasn't replaced" }
  }
}

fn build(file: cli.File, out: cli.File) -> Text {
  // What's saved is an index of the survey that was read. It keeps the survey's order, or has fewer
  // runs than that would, and no reversal would save another.
  claim before io.save(_, saved, _) {
    any survey.parse(_) returned given {
      any Index.encode(made) returned contents {
        contents == saved
          and made.holds(given)
          and earns_its_order(made, given)
          and chain.is_settled_in(given, made.chain)
      }
    }
  }

  // It's saved in one step, and only after checking that this won't replace the survey.
  claim before io.save(path, _, is_durable) {
    is_durable and path == out.path() and check_distinct(file, out) returned _
  }

  // It has looked at what it would replace. If that's a file, it was empty or an index.
  claim before io.save(path, _, _) {
    any io.stat(seen) returned found {
      seen == path and every contents: List<u8> {
        if found?.kind == :file and io.holds(path.display(), contents) {
          contents.size == 0 or not index.is_foreign(contents)
        }
      }
    }
  }

  claim io.save.calls.size <= 1
  claim if succeeds { io.save returned _ }
  claim never uses files except [files.read, io.save]

  check_distinct(file, out)
  given = read_text(file.text(), io.read(file.path()), text => survey.parse(text))
  distances = Distances(given)
  arranged = chain.arrange(distances)
  atlas = Index(given, arranged.rows)

  // The chain's totals are the survey's runs, in the new order and in the old one.
  proof chain.total_is_the_surveys(distances, given, arranged.rows)
  proof chain.total_is_the_surveys(distances, given, range_list(0, given.villages.size))
  proof chain.is_settled_in_the_survey(distances, given, arranged.rows)

  // The claims of `Distances.new`, `arrange` and `Index.new` say that these agree, but it costs
  // little to check.
  if atlas.run_count() != arranged.runs { panic("the distances disagree with the packed runs") }
  encoded = atlas.encode()

  // This comes last, since a file may have been put there during a long build.
  check_replaceable(out)
  io.save(out.path(), encoded)
  reports.built(given, arranged, encoded.size)
}

spec fn earns_its_order(atlas: Index, given: Survey) -> Bool {
  survey_order = range_list(0, given.villages.size)
  atlas.chain == survey_order
    or given.runs_in_order(atlas.chain) < given.runs_in_order(survey_order)
}

fn warn(message: Str) {
  Log.line("dialectmap: warning: {system.unquoted_line(message)}")
}

fn find_neighbors(atlas: Index, scope: Scope, reach: Reach?, min_compared: Positive?) -> Findings {
  found = neighbors.find(atlas, scope, reach, min_compared)
  for warning in found.warnings { warn(warning) }
  found
}

fn list_boundaries(
  take stored: Index,
  terms: Terms,
  focus: Focus,
  options: Ranking,
  reach: Reach?,
) -> Text {
  atlas = terms.of_index(stored)
  village = focus.village.map(name => atlas.find_village(name))
  scope: Scope = if village is some(row) { :one_village(row) } else { :whole_map }
  found = find_neighbors(atlas, scope, reach, options.min_compared)
  if village is some(row) and not found.has_pairs { return reports.no_neighbor(atlas, row) }
  reports.sharpest(atlas, found.ranked.first_items(options.top), village)
}

fn draw(take stored: Index, terms: Terms, options: Draw, reach: Reach?) -> Text {
  atlas = terms.of_index(stored)
  question = options.question.map(name => copy atlas.find_question(name))
  scope: Scope = if question is some(asked) { :one_question(asked) } else { :whole_map }
  found = find_neighbors(atlas, scope, reach, options.min_compared)
  drawing.map(atlas, found.land, found.ranked, question)
}

fn place(take stored: Index, terms: Terms, take given: List<Reply>, options: Ranking) -> Text {
  replies = terms.of_replies(stored, given)
  atlas = terms.of_index(stored)
  for reply in replies {
    for form in placing.unheard_forms(atlas, reply) {
      warn(terms.unheard(form, atlas.questions[reply.question].name))
    }
  }

  all = placing.measure(atlas, replies)
  cutoff = Cutoff(options.min_compared, all.map(each => each.tally))
  if reports.left_out(cutoff, "village", "villages") is some(warning) { warn(warning) }
  reports.homes(atlas, placing.rank(all, cutoff.min_compared).first_items(options.top))
}

// Runs are unpacked as they're needed, so `query` can find damage too.
fn ask(
  file: cli.File,
  query: fn(take Index) -> Text fails Unreadable | Unknown | Refusal | io.Error,
) -> Text {
  query(index.decode(io.read(file.path()))) catch Unreadable(reason) {
    fail Refusal { message: "{file.text()} {reason.message}" }
  }
}

fn read_terms(atlas: Index, by_type: ByType) -> Terms {
  file = by_type.types else return :forms
  questions = atlas.question_names()
  :types(read_text(file.text(), io.read(file.path()), text => types.parse(questions, text)))
}

fn read_replies(atlas: Index, visitor: cli.FileOrDash) -> List<Reply> {
  name = visitor.file()?.text() else "standard input"
  contents = io.reader_or_stdin(visitor.path()).read_all()
  read_text(name, contents, text => placing.parse_replies(atlas, text))
}

// Returns what to print.
fn run(command: Command) -> Text {
  match command {
    :build(file, options) => build(file, options.out)
    :export(file) => ask(file, atlas => atlas.to_survey().to_csv())
    :show(file, village) => ask(file, atlas => reports.village_answers(atlas, village))
    :chain(file) => ask(file, atlas => reports.village_order(atlas))
    :questions(file, by_type) =>
      ask(file, atlas => reports.questions(atlas, read_terms(atlas, by_type)))
    :forms(file, question) => ask(file, atlas => reports.starter_types(atlas, question))
    :where(file, question, form, by_type) =>
      ask(file, atlas => reports.where_used(atlas, read_terms(atlas, by_type), question, form))
    :boundaries(file, focus, options, extent, by_type) => ask(file, atlas => {
      list_boundaries(atlas, read_terms(atlas, by_type), focus, options, extent.reach)
    })
    :draw(file, options, extent, by_type) =>
      ask(file, atlas => draw(atlas, read_terms(atlas, by_type), options, extent.reach))
    :place(file, visitor, options, by_type) => ask(file, atlas => {
      // A mistake in the visitor's file is reported before one in the types file.
      replies = read_replies(atlas, visitor)
      place(atlas, read_terms(atlas, by_type), replies, options)
    })
  }
}

fn report_error(message: Str) -> u8 { io.report(1, "dialectmap: {system.unquoted_line(message)}") }

fn main() -> u8 {
  command = cli.read<Command>("dialectmap") catch e { return cli.report(e) }
  output = run(command) catch failure {
    return match failure {
      Refusal(refusal) => report_error(refusal.message)
      Unknown(unknown) => report_error(unknown.message)
      io.Error(error) => report_error("{error}")
    }
  }

  io.with_stdout(add => add(output)) catch e { return report_error("output was lost: {e}") }
  0
}
