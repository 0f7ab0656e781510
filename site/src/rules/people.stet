// Everyone who has a part in the films. The first six are the family, and the rest come up the
// lane.
pub table Person | called: Str       | is_family: Bool | about: Str {
  mary           | "Mary"            | true            | "Rose’s great-aunt, who keeps the keys"
  mary_ann       | "Mary Ann"        | true            | "Rose’s aunt, who sings"
  ann_lee        | "Ann Lee"         | true            | "Rose’s cousin, who mends things"
  lee            | "Lee"             | true            | "Rose’s uncle, who owns a fiddle"
  mary_ann_lee   | "Mary Ann Lee"    | true            | "a relation from town, in a hat"
  rose           | "Rose"            | true            | "who is six when the will is read"
  clerk          | "the old clerk"   | false           | "who copied out the will"
  soldier        | "a soldier"       | false           | "who has forgotten his way home"
  foundling      | "a foundling"     | false           | "with a label on her coat"
  lacemaker      | "a lacemaker"     | false           | "from a town that is gone"
  suitor         | "a suitor"        | false           | "in a borrowed collar"
  dealer         | "a timber dealer" | false           | "who buys pearwood"
  postman        | "the postman"     | false           | "who reads the postcards"
}

pub const family: List<Person> = [:mary, :mary_ann, :ann_lee, :lee, :mary_ann_lee, :rose]

claim every person: Person { family.has(person) == person.is_family }

// Joins names with "and" alone, since a comma between these names is how the trouble began.
pub fn roll_call(people: [Person]) -> Text { people.map(person => person.called).join(" and ") }

expect roll_call([:mary, :ann_lee, :rose]) == "Mary and Ann Lee and Rose"

// Everyone whom Rose might take in, in the order that the search offers them. A name comes before
// any longer one that contains it, so that typing "Lee" and pressing Enter means Lee.
pub const guests: List<Person> = [
  :mary, :lee, :mary_ann, :ann_lee, :mary_ann_lee, :foundling, :soldier, :lacemaker, :clerk,
]
