fn match_as_names(a: Str, b: Str) -> Bool { sorted_words(a) == sorted_words(b) }

test "names match whatever their order, case and punctuation" {
  expect match_as_names("Sea King", each("KING, SEA", " king_sea ", "(Sea)—King 🛏"))
  expect match_as_names("Suíte Três", each("TRÊS SUÍTE", "Sui\u{301}te Tre\u{302}s"))
  expect match_as_names("Große Suite", "GROSSE SUITE")
  expect match_as_names("🛏", "--")
}

test "names differ by any word, digit or accent" {
  expect not match_as_names("Sea King", each("Sea King 2", "SeaKing", "Sea King King", "Sea", "🛏"))
  expect not match_as_names("Room 12", each("Room 21", "Room 1 2", "Room12"))
  expect not match_as_names("Três", each("Tres", "Trés", "Tr s"))
  expect not match_as_names("海景房", "山景房")
}
