// The ways in which mail programs and people write one person.
fn spelled(address: Str) -> Text {
  each(
    "{address}",
    "<{address}>",
    "Ann Lee <{address}>",
    "\"Lee, Ann\" <{address}>",
    "Ann @ St Mary's <{address}>",
    "'{address}' <{address.upper_ascii()}>",
  )
}

test "one person is read, however they're written" {
  address = each("ann@x.org", "o'neil+rota@x.org")
  expect Person.read(spelled(address))?.address == address
}

test "two people are never read as one, however they're written or joined" {
  joint = each(",", ", ", ";", "; ", " ", " and ", "\n", "/", "&", "")
  expect Person.read("{spelled("joann@x.org")}{joint}{spelled("ann@x.org")}") is none
}
