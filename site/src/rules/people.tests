// "the old clerk" is "old clerk".
fn bare_name(person: Person) -> Str {
  person.called.strip_prefix("a ") else person.called.strip_prefix("the ") else person.called
}

test "a guest's name finds them first, whatever its article, capitals and punctuation" {
  guest = guests[each(0..guests.size)]
  name = bare_name(guest).replace(" ", each(" ", "-", ", ", "\u{a0}"))
  typed = "{each("", "a ", "An ", "THE ", "“")}{name}{each("", " ", "?", ".", "”")}"
  expect guests_matching(typed).first() == guest
}

test "any words from a guest's description find them, with either kind of apostrophe" {
  guest = guests[each(0..guests.size)]
  description = guest.about.replace("’", each("’", "'"))
  words = description.words().list()
  for start in 0..words.size {
    for end in start + 1..=words.size {
      expect guests_matching(words[start..end].join(" ")).has(guest)
    }
  }
}

test "someone whom Rose never takes in isn't found" {
  name = each("postman", "suitor", "timber dealer", "Мэри", "1888")
  expect guests_matching("{each("", "a ", "the ")}{name}{each("", "?")}").is_empty()
}

// On the way to "Ann", "An" isn't an article.
expect guests_matching("An") == [:mary_ann, :ann_lee, :mary_ann_lee]
