test "a cell has any number of forms" {
  expect forms_in("Bätzi") == ["Bätzi"]
  expect forms_in("Bätzi | Bütschgi|Bätzi|bätzi") == ["Bätzi", "Bütschgi", "bätzi"]
  expect forms_in("Ba\u{308}tzi\u{a0}|") == ["Bätzi"]
  expect not is_answered(each("", " ", "|", " | "))
}
