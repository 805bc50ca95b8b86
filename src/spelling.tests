test "a name keeps the invisible characters that shape its letters, but isn't told apart by them" {
  (name, plain) = each(("علی\u{200C}زاده", "علیزاده"), ("葛\u{E0100}西", "葛西"))
  expect tidy(name) == name
  expect name_key(name) == name_key(plain)
}
