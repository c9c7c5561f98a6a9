expect split_syllables(" lan-tern  light - on ") == ["lan-", "tern", "light", "on"]

test "any kind of space parts two syllables" {
  space = each("\u{3000}", "\u{a0}", "\u{2009}", "\n", "\t")
  expect split_syllables("{space}き{space}ら-{space}ra") == ["き", "ら-", "ra"]
}

test "a melody is matched with its words, and then with the names of its notes" {
  expect parse_tune("3 8:1 1:4", "eve-ning") == some([
    Syllable { text: "eve-", note: :mi, length: 2 },
    Syllable { text: "ning", note: :high_doh, length: 1 },
    Syllable { text: "do", note: :doh, length: 4 },
  ])
}

test "a melody that is miswritten isn't read" {
  expect parse_tune(each("0", "9", "x", "1:0", "1:9", "1:", "-9223372036854775808"), "") is none
}
