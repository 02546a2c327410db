fn match_as_names(a: Str, b: Str) -> Bool { sorted_words(a) == sorted_words(b) }

test "names match whatever their order, case and punctuation" {
  expect match_as_names("Sea King", each("KING, SEA", " king_sea ", "(Sea)—King 🛏"))
  expect match_as_names("Suíte Três", each("TRÊS SUÍTE", "Sui\u{301}te Tre\u{302}s"))
  expect match_as_names("Große Suite", "GROSSE SUITE")
  expect match_as_names("🛏", "--")
}

test "names differ by any word, digit or accent" {
  expect not match_as_names("Sea King", each("Sea King 2", "SeaKing", "Sea King King", "Sea", "🛏"))
  expect not match_as_names("Room 12", each("Room 21", "Room 1 2", "Room12"))
  expect not match_as_names("Três", each("Tres", "Trés", "Tr s"))
  expect not match_as_names("海景房", "山景房")
}

// Returns each character whose general category begins with one of these labels.
fn characters_in(labels: [Str]) -> List<Char> {
  labels.flat_map(label => {
    ends = unicode.category_ranges(label) else panic("Unicode has that category")
    var found = List<Char>()
    for range in ends.chunks(2) {
      for code in range[0]..=range[1] { found.push(Char.of(u32(code)) else panic("no surrogates")) }
    }

    found
  })
}

test "no letter or number is left out of a name, or ends a word" {
  set_time_limit(2m)
  for c in characters_in(["L", "N"]) {
    expect not match_as_names("Suite {c}", "Suite") and sorted_words("a{c}b").size == 1
  }
}

test "a mark belongs to the word that it follows, and is otherwise ignored" {
  for mark in characters_in(["M"]) {
    for start in ["a", "1", "क\u{93f}"] {
      expect not match_as_names("{start}{mark}", start) and sorted_words("{start}{mark}b").size == 1
    }

    expect match_as_names("{mark}Sea {mark}King ❤{mark}{mark}", "Sea King")
  }
}

test "any other character only separates words" {
  for c in characters_in(["P", "S", "Z", "Cc", "Cf"]) {
    expect match_as_names("Sea{c}King{c}", "King Sea")
  }
}
