import random
import ./samples { Sample }

const header = "village,latitude,longitude,apple,onion\n"

test "each distinct cell gets a number" {
  survey = parse("{header}Bern,46.950,7.45,a|b,\nThun,46.76,7.63,b|a,x\nBiel,47.14,7.25,a|b,\n")
  expect survey.villages[0] == Village { name: "Bern", latitude: "46.950", longitude: "7.45" }
  expect survey.columns[0]
    == Column { question: "apple", answers: ["a|b", "b|a"], cells: [0, 1, 0] }
  expect survey.columns[1] == Column { question: "onion", answers: ["", "x"], cells: [0, 1, 0] }
}

test "a spreadsheet's semicolons, quotes and line endings are understood" {
  survey = parse("\u{feff}\"village\";latitude;longitude;\"a;b\"\r\nBern;46.95;7.45;x,y\r\n")
  expect survey.to_csv() == "village,latitude,longitude,a;b\nBern,46.95,7.45,\"x,y\"\n"
}

test "tabs separate cells too" {
  survey = parse("village\tlatitude\tlongitude\ta,b\nBern\t46.95\t7.45\tx;y\n")
  expect survey.to_csv() == "village,latitude,longitude,\"a,b\"\nBern,46.95,7.45,x;y\n"
}

test "coordinates have to be on the globe" {
  sign = each("", "-")
  expect mistake_in("{header}A,{sign}90,{sign}180,,\n") == "none"
  expect mistake_in("{header}A,{sign}90.1,0,,\n")
    == "2: the latitude \"{sign}90.1\" isn't a number from -90 to 90"
  expect mistake_in("{header}A,0,{sign}180.1,,\n")
    == "2: the longitude \"{sign}180.1\" isn't a number from -180 to 180"
}

fn looks_joined(cell: Str) -> Bool {
  (cell.contains("\n") or cell.contains("\r"))
    and cell.count(",") + cell.count(";") + cell.count("\t") >= header.count(",")
}

test "any cells read back, unless one looks like joined rows" (rows: List<(Text, Text)>) {
  var text = copy header
  for at, (apple, onion) in rows {
    line = 1 + text.count("\n")
    csv.add_exact_row(edit text, ["v{at}", "47", "8", apple, onion], ',', :lf)
    if looks_joined(apple) or looks_joined(onion) {
      expect is_stray_quote_at(line, mistake_in(text))
      return
    }
  }

  if not rows.is_empty() { expect parse(text).to_csv() == text }
}

test "rows read back across the edges of a batch" {
  var text = copy header
  for row in 0..each(63, 64, 65, 128, 130) { text.add("v{row},47,8,ä{row % 3},ö{row}\n") }
  expect parse(text).to_csv() == text
}

fn mistake_in(text: Str) -> Text {
  _ = parse(text) catch e { return "{e.line}: {e.message}" }
  "none"
}

test "a mistake is reported with its line" {
  expect mistake_in("") == "1: expected a CSV header that begins village,latitude,longitude"
  expect mistake_in(header) == "1: the survey has no villages"
  expect mistake_in("village,latitude,longitude\nA,1,2\n") == "1: the survey has no questions"
  expect mistake_in("village,latitude,longitude,a,\n") == "1: a question has no name"
  expect mistake_in("village,latitude,longitude,a,a\n") == "1: there's already a question \"a\""
  expect mistake_in("{header}A,1,2,x\n") == "2: expected 5 cells, but found 4"
  expect mistake_in("{header},1,2,x,y\n") == "2: the village has no name"
  expect mistake_in("{header}A,1,2,x,y\nA,3,4,,\n") == "3: there's already a village \"A\""
  expect mistake_in("{header}A,NaN,2,,\n")
    == "2: the latitude \"NaN\" isn't a number from -90 to 90"
  expect mistake_in("{header}A,1,181,,\n")
    == "2: the longitude \"181\" isn't a number from -180 to 180"
  expect mistake_in("{header}A,1,2,\"x,y\n").starts_with("2: ")
}

test "after blank lines, wrong headings are blamed on line 1, and wrong questions on their own" {
  expect mistake_in("\n\nname,latitude,longitude,q\n")
    == "1: expected a CSV header that begins village,latitude,longitude"
  expect mistake_in("\n\nvillage,latitude,longitude\n") == "3: the survey has no questions"
}

test "a name is repeated even if its accents are encoded another way" {
  first = each("Zürich", "Zu\u{308}rich")
  second = each("Zürich", "Zu\u{308}rich")
  expect mistake_in("{header}{first},1,2,,\n{second},3,4,,\n")
    == "3: there's already a village \"{second}\""
  expect mistake_in("village,latitude,longitude,{first},{second}\n")
    == "1: there's already a question \"{second}\""
}

test "a stray quote in a question's name is reported as that" {
  expect mistake_in("village,latitude,longitude,say \"apple\"\nA,1,2,x\n")
    == "1: an unquoted cell contains a quote"
}

test "a header with the right headings gets the CSV reader's own verdict" {
  separator = each<csv.Separator>(',', ';', '\t')
  headings =
    village_headings.map(heading => if each(false, true) { "\"{heading}\"" } else { heading })
  rest = each("q", "\"q,;\t\"", "a \"b\"", "\"a\"b", "\"a", "a\rb")
  start = each("", "\u{feff}", "\n\r\n", "\u{feff}\n")
  between = "{Char(separator)}"
  text = "{start}{(headings + [rest]).join(between)}\n{["A", "1", "2", "x"].join(between)}\n"
  expected = {
    _ = csv.rows(text, separator)
    "none"
  } catch e {
    "{e.line}: {e.kind.message()}"
  }

  expect mistake_in(text) == expected
}

test "a header with other headings is refused for them, whatever its quotes" {
  headings = each(
    "name;latitude;longitude",
    "village;latitude",
    "village;longitude;latitude",
    "village;latitude;longitudes",
    "village,latitude;longitude",
    "village;latitude;longitude,",
    " village;latitude;longitude",
    "\"village;latitude;longitude\"",
  )
  expect mistake_in("{headings};{each("q", "\"q\"", "\"q")}\nA;1;2;x\n")
    == "1: expected a CSV header that begins village,latitude,longitude"
}

test "one pair of stray quotes in a row's answers never loses a village without a word" (
  sample: Sample,
) {
  var rng = random.new(sample.seed)
  between = [",", ";", "\t"][rng.below(3)]
  ending = ["\n", "\r\n"][rng.below(2)]
  questions = List.filled_by(sample.questions, at => "q{at}")
  var rows = [village_headings + questions] + List.filled_by(sample.villages, row => {
    village: List<Text> = ["v{row}", "47", "8"]
    village + questions.map(_ => copy ["", "a", "b|c"][rng.below(3)])
  })

  for _ in 0..2 * rng.below(3) {
    (row, column) = (1 + rng.below(sample.villages), 3 + rng.below(sample.questions))
    rows[row][column] = ["\"", "\"", "\"a", "a\""][rng.below(4)]
  }

  text = rows.map(row => row.join(between) + ending).join("")
  survey = parse(text) catch _ {
    expect text.contains("\"")
    return
  }

  // The limit is for each cell, so two pairs can share a lost row's separators and stay under it.
  has_two_pairs = List
    .filled_by(survey.villages.size, row => samples.cells_of(survey, row))
    .any(cells => cells.count(cell => cell.contains(between)) >= 2)

  expect survey.villages.size == sample.villages or has_two_pairs
}

fn is_stray_quote_at(line: Int, mistake: Str) -> Bool {
  mistake.starts_with("{line}: a stray quote may have joined rows")
}

test "an answer is refused just if it has a line break and as many separators as the header" (
  sample: Sample,
) {
  var rng = random.new(sample.seed)
  separators: [csv.Separator; 3] = [',', ';', '\t']
  separator = separators[rng.below(3)]
  line_break = ["", "\n", "\r\n", "\r"][rng.below(4)]
  limit = 2 + sample.questions
  count = limit - 2 + rng.below(4)
  var pieces = List<Text>.filled_by(count, _ => ["a,", ";", "\t"][rng.below(3)]) + [line_break]
  rng.shuffle(edit pieces)

  // What's inside a heading isn't a separator, and neither a name nor a heading is an answer.
  odd_name = "\n{",;\t".repeat(limit)}x"
  headings = village_headings + List.filled_by(sample.questions, at => "q{at}{odd_name}")
  var row: List<Text> = [odd_name, "47", "8"]
  row.grow_by(sample.questions, "a,\nb")
  row[3 + rng.below(sample.questions)] = pieces.join("")

  var text = ""
  csv.add_exact_row(edit text, headings, separator, :lf)
  line = 1 + text.count("\n")
  csv.add_exact_row(edit text, row, separator, :lf)
  if line_break != "" and count >= limit {
    expect is_stray_quote_at(line, mistake_in(text))
  } else {
    expect samples.cells_of(parse(text), 0) == row[3..]
  }
}

test "a stray quote is blamed even if it leaves the row with too few cells" {
  expect is_stray_quote_at(2, mistake_in("{header}A,1,2,\",x\nB,3,4,y,\"\n"))
}
