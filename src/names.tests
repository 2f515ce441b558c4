test "names are the same if they differ only in case or spacing" {
  same = each("ann lee", " Ann Lee ", "Ann  Lee", "ANN\tLEE", "Ann\u{a0}Lee\u{3000}")
  expect key_of(same) == key_of("Ann Lee")
  expect key_of("ZOË STRAUSS") == key_of("Zoë Strauß") and key_of("ΝΊΚΟΣ") == key_of("Νίκος")
}

test "any other difference makes another name, even one that looks the same" {
  other = each("AnnLee", "An nLee", "Ann-Lee", "Ann Lee.", "Ann Lée", "\u{410}nn Lee")
  expect key_of(other) != key_of("Ann Lee")
}

test "accounts that already share a name keep it, but can't go back to it" {
  var db = State {}
  for id in ["sam", "samuel"] { db.names.insert(id, "Sam") }
  give(edit db, "sam", "Sam")
  give(edit db, "samuel", "SAM")
  expect db.names.all().values() == ["Sam", "SAM"]
  expect give(edit db, "bo", "Sam") fails _

  give(edit db, "samuel", "Samuel")
  expect give(edit db, "samuel", "Sam") fails _
}
