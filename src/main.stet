// The command line. This is the only module that reads or writes files.
import cli
import io
import system
import ./chain
import ./distances { Distances }
import ./index { Index, Unreadable }
import ./reports { Unknown }
import ./survey { Mistake }

// Packs a dialect survey as runs, and answers questions from them.
type Command =
  | build(survey: cli.File, Build)  // pack a survey, which is a CSV file, as an index
  | export(index: cli.File)  // print the whole survey again, as CSV
  | show(index: cli.File, village: Text)  // print one village's answers, as CSV
  | chain(index: cli.File)  // list the villages in the chain's order
  | questions(index: cli.File)  // list the questions, with their forms and runs
  | where(index: cli.File, question: Text, form: Text?)  // list where a form is used, or each form

data Build {
  out: cli.File,  // the index to write
}

Command is cli.Cli
Build is cli.Cli { out as "-o --out INDEX" }

// Something that's wrong with the files or names that the user gave.
type Refusal { message: Text }

fn read_text<T>(name: Str, contents: [u8], parse: fn(Str) -> T fails Mistake) -> T {
  text = contents.utf8() else fail Refusal { message: "{name} isn't UTF-8 text" }
  parse(text) catch e {
    fail Refusal { message: "{name}, line {e.line}: {e.message}" }
  }
}

fn check_distinct(input: cli.File, out: cli.File) {
  if io.is_same_file(input.path(), out.path()) {
    fail Refusal { message: "--out would overwrite {input.text()}" }
  }
}

fn build(file: cli.File, out: cli.File) -> Text {
  check_distinct(file, out)
  given = read_text(file.text(), io.read(file.path()), text => survey.parse(text))
  arranged = chain.arrange(Distances(given))
  encoded = Index(given, arranged.rows).encode()
  io.save(out.path(), encoded)
  reports.built(given, arranged, encoded.size)
}

// Runs are unpacked as they're needed, so `query` can find damage too.
fn ask(file: cli.File, query: fn(Index) -> Text fails Unreadable | Unknown) -> Text {
  query(index.decode(io.read(file.path()))) catch Unreadable(reason) {
    fail Refusal { message: "{file.text()} {reason.message}" }
  }
}

// Returns what to print.
fn run(command: Command) -> Text {
  match command {
    :build(file, options) => build(file, options.out)
    :export(file) => ask(file, atlas => atlas.to_survey().to_csv())
    :show(file, village) => ask(file, atlas => reports.village_answers(atlas, village))
    :chain(file) => ask(file, atlas => reports.village_order(atlas))
    :questions(file) => ask(file, atlas => reports.questions(atlas))
    :where(file, question, form) => ask(file, atlas => reports.where_used(atlas, question, form))
  }
}

fn report_error(message: Str) -> u8 { io.report(1, "dialectmap: {system.unquoted_line(message)}") }

fn main() -> u8 {
  command = cli.read<Command>("dialectmap") catch e { return cli.report(e) }
  output = run(command) catch failure {
    return match failure {
      Refusal(refusal) => report_error(refusal.message)
      Unknown(unknown) => report_error(unknown.message)
      io.Error(error) => report_error("{error}")
    }
  }

  io.with_stdout(add => add(output)) catch e { return report_error("output was lost: {e}") }
  0
}
