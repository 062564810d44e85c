import ./samples { Sample }

test "where lists a village for any answer that it gave" (sample: Sample, seed: u32) {
  given = sample.survey()
  atlas = Index(given, samples.shuffled_rows(seed, sample.villages))
  for row, village in given.villages {
    cell = samples.cell(given, row, 0)
    if cell.is_blank() { continue }
    words = where_used(atlas, :forms, "q0", cell).replace(",", "").words().list()
    forms = ["a", "b", "c", "d"].filter(form => cell.contains(form))
    expect words.filter(word => word.ends_with(":")).map(word => word[..1]).sorted() == forms
    expect words.count(word => word == village.name) == forms.size
  }
}

test "where blames just the form that nobody uses" {
  atlas = Index(survey.parse("village,latitude,longitude,q\nA,47,8,a|b\n"), [0])
  (asked, blamed) = each(("x", "x"), ("a|x", "x"), ("x | b", "x"), ("", ""), ("|", "|"))
  expect where_used(atlas, :forms, "q", asked) fails Unknown {
    message: "no village says \"{blamed}\" for \"q\"",
  }
}
