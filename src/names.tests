test "two names that differ only in their encoding are each found by their own" {
  all: List<Text> = ["Zürich", "Zu\u{308}rich"]
  listed = each(all, all.reversed())
  for number, name in listed { expect Names(listed).find(name) == number }
}
