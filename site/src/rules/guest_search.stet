// Finds those whom Rose might take in, by name or by description.
import unicode
import ./people { Person, guests }

// The guests for the first meaning of the words that finds anyone.
pub fn guests_matching(typed: Str) -> List<Person> {
  for meaning in meanings(words_in(typed)) {
    found = guests.filter(guest => meaning.all(word => answers_to(guest, word)))
    if not found.is_empty() { return found }
  }

  []
}

// What the words may mean, with the likeliest first. A meaning is the words that a guest must have.
fn meanings(words: [Text]) -> List<List<Text>> {
  without_articles = words.filter(word => word is not ("a" | "an" | "the"))
  match words {
    // This may be no article but half a name, as in "Mary An", or "the" for the old clerk.
    [.., "a" | "an"] | ["the"] => [without_articles + words[words.size - 1..], without_articles]
    else => [without_articles]
  }
}

// The first guest whom the words match. Punctuation alone lists everyone, but means nobody.
pub fn guest_meant(typed: Str) -> Person? {
  if words_in(typed).is_empty() { none } else { guests_matching(typed).first() }
}

// With its punctuation closed up, "Rose’s" has "rose", "s" and "roses" in it.
fn answers_to(guest: Person, word: Str) -> Bool {
  "{guest.called} {guest.about}".words().list().any(own => words_in(own).join("").contains(word))
}

// Punctuation parts words as a space does.
fn words_in(text: Str) -> List<Text> {
  var plain = ""
  for char in text.lower_ascii().chars {
    plain.push_char(if unicode.is_word_char(char) { char } else { ' ' })
  }

  plain.words().list().map(word => "{word}")
}

expect guests.all(guest => guests_matching(guest.called).first() == guest)
expect guests_matching("The clerk") == [:clerk] and guests_matching("") == guests
