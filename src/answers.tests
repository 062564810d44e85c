test "a cell has any number of forms" {
  expect forms_in("Bätzi") == ["Bätzi"]
  expect forms_in("Bätzi | Bütschgi|Bätzi|bätzi") == ["Bätzi", "Bütschgi", "bätzi"]
  expect forms_in("Ba\u{308}tzi\u{a0}|") == ["Bätzi"]
  expect not is_answered(each("", " ", "|", " | "))
}

test "answers agree if they share a form" {
  expect compare(["a", "b"], ["c", "b"]) == :agree
  expect compare(["a", "b"], ["c"]) == :differ
  expect compare([], ["a"]) == :neither and compare(["a"], []) == :neither
  expect compare([], []) == :neither
}

test "a higher share wins, and then more agreements" {
  expect Tally { agreed: 2 }.agrees_more(Tally { agreed: 99, differed: 1 })
  expect Tally { agreed: 4, differed: 2 }.agrees_more(Tally { agreed: 2, differed: 1 })
  expect not Tally { differed: 9 }.agrees_more(Tally { differed: 1 })
}

test "a mark that other surveys use for a gap is a form" {
  mark = each("-", "?", "NA")
  expect compare(forms_in(mark), forms_in(mark)) == :agree
  expect compare(forms_in(mark), forms_in("Anke")) == :differ
}

test "only four invisible characters don't count" {
  other = each("\u{200c}", "\u{200d}", "\u{200e}", "\u{2061}", "\u{34f}", "\u{ac}", "\u{fe0f}")
  expect forms_in("a{other}\u{200b}|\u{ad}{other}") == ["a{other}", other]
}
