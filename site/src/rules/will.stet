// The sentence in the will, and who inherits by it.
import ./people { Person, family }

pub const words: List<Text> = ["Mary", "Ann", "Lee", "and", "Rose"]

// The places where the comma can fall, in the order of the words that they follow. `sentence` is
// what comes after "I leave the farm to".
pub table Comma | follows: Str | sentence: Str {
  after_mary    | "Mary"       | "Mary, Ann Lee and Rose"
  after_ann     | "Ann"        | "Mary Ann, Lee and Rose"
  after_lee     | "Lee"        | "Mary Ann Lee, and Rose"
}

pub table inherits(comma: Comma, person: Person) -> Bool {
  _           | :rose             => true
  :after_mary | :mary or :ann_lee => true
  :after_ann  | :mary_ann or :lee => true
  :after_lee  | :mary_ann_lee     => true
  _           | _                 => false
}

// Reads a list as a lawyer would. A name runs from one break to the next, and a break is a comma,
// an "and", or both.
fn names_in(list: Str) -> List<Text> {
  var names = List<Text>()
  for part in list.replace(" and ", ",").split(',') {
    if not part.is_blank() { names.push(part.trim()) }
  }

  names
}

const readings: List<List<Text>> = Comma.all.map(comma => names_in(comma.sentence))

// The heirs are exactly the people whom the sentence names, as it's punctuated.
claim every comma: Comma {
  every person: Person {
    inherits(comma, person) == readings[Int(comma)].has(person.called)
  }
}

// The desk sets out `words`, with the comma after the word at its own position.
fn set_out(comma: Comma) -> Text {
  "{words[..Int(comma) + 1].join(" ")}, {words[Int(comma) + 1..].join(" ")}"
}

const sentences_set_out: List<Text> = Comma.all.map(set_out)

claim every comma: Comma {
  sentences_set_out[Int(comma)] == comma.sentence and words[Int(comma)] == comma.follows
}

const heirs_as_announced: List<List<Text>> =
  Comma.all.map(comma => names_in(people.roll_call(heirs(comma))))

// The roll of heirs on a film's first card has just the names that the sentence has.
claim heirs_as_announced == readings

// A comma that moves always changes someone's lamp. So the heirs tell which reading a cameo has.
claim every one: Comma {
  every other: Comma {
    one == other or any person: Person { inherits(one, person) != inherits(other, person) }
  }
}

// Rose is never left out, and the farm never goes to a stranger.
claim every comma: Comma { inherits(comma, :rose) }

claim every comma: Comma {
  every person: Person { person.is_family or not inherits(comma, person) }
}

pub fn heirs(comma: Comma) -> List<Person> {
  claim every person: Person { result.has(person) == inherits(comma, person) }

  family.filter(person => inherits(comma, person))
}

pub fn is_left_out(comma: Comma, person: Person) -> Bool {
  person.is_family and not inherits(comma, person)
}

pub fn left_out(comma: Comma) -> List<Person> {
  claim every person: Person { result.has(person) == is_left_out(comma, person) }

  family.filter(person => not inherits(comma, person))
}
