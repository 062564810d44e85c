fn with_rows(rows: Str) -> Types { parse(["q", "r", "Bär"], "question,form,type\n{rows}") }

test "a row's forms count as its types, for just its question" {
  types = with_rows("q,a | b\u{308},T\nq,c, T|U\u{308}|\nr,a,V\nBa\u{308}r,a,W\n")
  expect types.regroup("q", each("a", "b\u{308}", "a|b\u{308}", "T", "a|T")) == "T"
  expect types.regroup("q", "d|c|a") == "d|T|Ü"
  expect types.regroup("r", "a|c") == "V|c"
  expect types.regroup("Bär", "a|A") == "W|A"
}

test "a row with no type drops its forms, and one with no question is for them all" {
  types = with_rows(",?|NA,\n,x,y\nq,a, | \n")
  expect types.regroup(each("q", "r"), "?|x|NA") == "y"
  expect types.regroup("q", "a|?") == "" and types.regroup("r", "a|?") == "a"
}

test "rows apply once" {
  types = with_rows(each("q,a,b\nq,b,c", "q,b,c\nq,a,b", ",a,b\nq,b,c", "q,a,b\n,b,c"))
  expect ["a", "b", "c"].map(form => types.regroup("q", form)) == ["b", "c", "c"]
}

test "the file is read as a visitor's is" {
  text = each(
    "question;form;type\nq;a;b,c\n",
    "question\tform\ttype\nq\ta\tb,c",
    "\u{feff}\r\n\"question\",form,\"type\"\r\n\r\nq,a,\"b,c\"\r\n",
  )
  expect parse(["q"], text).regroup("q", "a") == "b,c"
}

test "a wrong header is refused" {
  (text, line) = each(
    ("", 1),
    ("q,a,b\n", 1),
    ("question,form\n", 1),
    ("question,type,form\n", 1),
    ("question,form,type,note\nq,a,b\n", 1),
    ("\u{feff}\n\r\nquestion,answer\n", 3),
    ("\nquestion,form,type,\n", 2),
  )
  expect parse(["q"], text) fails Mistake {
    line,
    message: "expected the CSV header question,form,type",
  }
}

test "the first wrong row is refused, with its line" {
  (rows, line, message) = each(
    ("q,a", 2, "expected a question, a form and a type"),
    ("q,a,b,", 2, "expected a question, a form and a type"),
    (",,", 2, "the row has no form"),
    ("q, | ,b", 2, "the row has no form"),
    ("Q,a,b", 2, "there's no question \"Q\""),
    (" ,a,b", 2, "there's no question \" \""),
    ("\u{200b},a,b", 2, "there's no question \"\u{200b}\""),
    ("q,\u{200b},b", 2, "the row has no form"),
    ("q,ab,c\n q,a\u{ad}b,d", 3, "line 2 already covers \"ab\""),
    ("q,a,\"b", 2, "a quote isn't closed"),
    ("q,a,b\nq,a,b", 3, "line 2 already covers \"a\""),
    ("q,\"x\ny\",\n\nBär,ä,b\nBa\u{308}r,c| a\u{308},", 6, "line 5 already covers \"ä\""),
    (",a,\nr,b|a,", 3, "line 2 already covers \"a\""),
    ("r,a,a\nq,a,a\n,a,a", 4, "line 2 already covers \"a\""),
    (",a,\n,a,", 3, "line 2 already covers \"a\""),
  )
  expect with_rows("{rows}\nunknown,a,b") fails Mistake { line, message }
}

test "a form may be twice in one row, or have a row for each question" {
  types = with_rows("q,a|a,b\nr,a,c\n")
  expect types.regroup("q", "a") == "b" and types.regroup("r", "a") == "c"
}

test "a form or a type may have a line break and any number of separators" {
  expect with_rows("q,\"a,,\n,,b\",\"c;;\n;;d\"\n").regroup("q", "a,,\n,,b") == "c;;\n;;d"
}
