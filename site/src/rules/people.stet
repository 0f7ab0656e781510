import unicode

// Everyone who has a part in the films. The first six are the family, and the rest come up the
// lane.
pub table Person | called: Str       | is_family: Bool | about: Str {
  mary           | "Mary"            | true            | "Rose’s great-aunt, who keeps the keys"
  mary_ann       | "Mary Ann"        | true            | "Rose’s aunt, who sings"
  ann_lee        | "Ann Lee"         | true            | "Rose’s cousin, who mends things"
  lee            | "Lee"             | true            | "Rose’s uncle, who owns a fiddle"
  mary_ann_lee   | "Mary Ann Lee"    | true            | "a relation from town, in a hat"
  rose           | "Rose"            | true            | "who is six when the will is read"
  clerk          | "the old clerk"   | false           | "who copied out the will"
  soldier        | "a soldier"       | false           | "who has forgotten his way home"
  foundling      | "a foundling"     | false           | "with a label on her coat"
  lacemaker      | "a lacemaker"     | false           | "from a town that is gone"
  suitor         | "a suitor"        | false           | "in a borrowed collar"
  dealer         | "a timber dealer" | false           | "who buys pearwood"
  postman        | "the postman"     | false           | "who reads the postcards"
}

pub const family: List<Person> = [:mary, :mary_ann, :ann_lee, :lee, :mary_ann_lee, :rose]

claim every person: Person { family.has(person) == person.is_family }

// Joins names with "and" alone, since a comma between these names is how the trouble began.
pub fn roll_call(people: [Person]) -> Text { people.map(person => person.called).join(" and ") }

expect roll_call([:mary, :ann_lee, :rose]) == "Mary and Ann Lee and Rose"

// Everyone whom the search offers.
pub const guests: List<Person> = [
  :mary, :lee, :mary_ann, :ann_lee, :mary_ann_lee, :foundling, :soldier, :lacemaker, :clerk,
]

// Those whom Rose might take in, found by name or by description. A name comes before any longer
// one that contains it, so that typing "Lee" and pressing Enter means Lee.
pub fn guests_matching(typed: Str) -> List<Person> {
  words = words_in(typed)
  found =
    guests.filter(guest => words.all(word => word is "a" | "an" | "the" or guest.answers_to(word)))

  // A last article may be a name that's half typed, as in "Mary An", or "the" for the old clerk.
  last = words.last() else return found
  if last == "the" and words.size > 1 { return found }
  narrowed = found.filter(guest => guest.answers_to(last))
  if narrowed.is_empty() { found } else { narrowed }
}

// The first guest whom the words match. Punctuation alone lists everyone, but means nobody.
pub fn guest_meant(typed: Str) -> Person? {
  if words_in(typed).is_empty() { none } else { guests_matching(typed).first() }
}

// With its punctuation closed up, "Rose’s" has "rose", "s" and "roses" in it.
fn Person.answers_to(self, word: Str) -> Bool {
  "{@called} {@about}".words().list().any(own => words_in(own).join("").contains(word))
}

// Punctuation parts words as a space does.
fn words_in(text: Str) -> List<Text> {
  var plain = ""
  for char in text.lower_ascii().chars {
    plain.push_char(if unicode.is_word_char(char) { char } else { ' ' })
  }

  plain.words().list().map(word => "{word}")
}

expect guests.all(guest => guests_matching(guest.called).first() == guest)
expect guests_matching("The clerk") == [:clerk] and guests_matching("") == guests
