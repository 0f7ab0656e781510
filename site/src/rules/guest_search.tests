// "the old clerk" is "old clerk".
fn bare_name(person: Person) -> Str {
  person.called.strip_prefix("a ") else person.called.strip_prefix("the ") else person.called
}

test "a guest's name finds them first, whatever its article, capitals and punctuation" {
  guest = guests[each(0..guests.size)]
  name = bare_name(guest).replace(" ", each(" ", "-", ", ", "\u{a0}"))
  typed = "{each("", "a ", "An ", "THE ", "“")}{name}{each("", " ", "?", ".", "”")}"
  expect guests_matching(typed).first() == guest
}

test "any words from a guest's description find them, with either kind of apostrophe" {
  guest = guests[each(0..guests.size)]
  description = guest.about.replace("’", each("’", "'"))
  words = description.words().list()
  for start in 0..words.size {
    for end in start + 1..=words.size {
      expect guests_matching(words[start..end].join(" ")).has(guest)
    }
  }
}

test "someone whom Rose never takes in isn't found" {
  name = each("postman", "suitor", "timber dealer", "Мэри", "1888")
  expect guests_matching("{each("", "a ", "the ")}{name}{each("", "?")}").is_empty()
}

// On the way to "Ann", "An" isn't an article.
expect guests_matching("An") == [:mary_ann, :ann_lee, :mary_ann_lee]

// With no other word to go by, "the" finds those who have it.
expect guests_matching("the") == [:mary, :clerk]

// Each run of words from a guest's name and description.
fn phrases(guest: Person) -> List<Text> {
  words = "{guest.called} {guest.about}".words().list().map(word => "{word}")
  var runs = List<Text>()
  for start in 0..words.size {
    for end in start + 1..=words.size { runs.push(words[start..end].join(" ")) }
  }

  runs
}

test "leaving out punctuation never changes who is found" {
  mark = each("’", "-", ",")
  for phrase in guests.flat_map(phrases) {
    expect guests_matching(phrase.replace(mark, "")) == guests_matching(phrase)
  }
}

test "a last “the” finds the same guests as a first one" {
  gap = each(", ", " ")
  for phrase in guests.flat_map(phrases) {
    // A phrase that ends with an article has a last one of its own.
    if phrase.words().list().last() is some("a" | "the") { continue }
    expect guests_matching("{phrase}{gap}the") == guests_matching("the {phrase}")
  }
}

// This may be half of "Ann", so it can narrow the list.
test "a last “a” or “an” still finds someone, and only those whom the rest finds" {
  article = each("a", "an")
  for phrase in guests.flat_map(phrases) {
    if phrase.words().list().last() is some("a" | "the") { continue }
    found = guests_matching("{phrase}, {article}")
    expect not found.is_empty() and found.all(guest => guests_matching(phrase).has(guest))
  }
}

test "a half-typed name finds its guest, and only those who have each piece of it" {
  for guest in guests {
    for size in 1..=guest.called.size {
      typed = guest.called.first_bytes(size).lower_ascii()
      last = typed.words().list().last() else panic("a name begins with a letter")
      found = guests_matching(typed)
      expect found.has(guest)
      expect found.all(other => "{other.called} {other.about}".lower_ascii().contains(last))
    }
  }
}
