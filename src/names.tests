test "two names that differ only in their encoding are each found by their own" {
  all: List<Text> = ["Zürich", "Zu\u{308}rich"]
  listed = each(all, all.reversed())
  for number, name in listed { expect Names(:village, listed).find(name) == number }
}

test "where an earlier version let two names look the same, each is still found as it was" {
  all: List<Text> = ["Zu\u{308}rich", "Zürich ", "Zü\u{200b}rich", "\u{ad}"]
  listed = each(all, all.reversed())
  for number, name in listed {
    expect Names(:village, listed).find(name) == number
      and Names(:village, listed).find(unicode.nfc(name)) == number
  }
}
