import ../rules/census { Filter, Wish }
import ../rules/fate { fate_of }

fn script(fate: Fate) -> Text {
  story.scenes(fate).map(scene => words(fate, scene)).join("\n")
}

fn grants(fate: Fate, wish: Wish) -> Bool { Filter { wishes: [wish] }.passes(fate) }

test "a farm passes a filter just when its cards say so" (id: u32, comma: Comma) {
  fate = fate_of(id, comma)
  cards = script(fate)
  expect grants(fate, :pear_survived) == cards.contains("The pear tree stands.")
  expect grants(fate, :pear_survived) != cards.contains("The pear tree is gone.")
  expect grants(fate, :turned_away) == cards.contains("is turned away.")
  expect grants(fate, :prospered) == cards.contains("The scheme pays!")
  expect grants(fate, :room_for_the_left_out) == will.left_out(comma).any(
    who => cards.contains("gives {who.called} a room")
      or cards.contains("Rose takes in {who.called}.")
  )
  for guest in Person.all {
    expect grants(fate, :rose_took_in(guest)) == cards.contains("Rose takes in {guest.called}.")
  }
}

test "the first card names the heirs" {
  expect words(fate_of(1, :after_mary), :reading).ends_with("to Mary and Ann Lee and Rose.")
  expect words(fate_of(1, :after_ann), :reading).ends_with("to Mary Ann and Lee and Rose.")
  expect words(fate_of(1, :after_lee), :reading).ends_with("to Mary Ann Lee and Rose.")
}

test "no card is too long to read" (id: u32, comma: Comma) {
  for card in script(fate_of(id, comma)).lines() { expect card.words().list().size <= 30 }
}

// Generated numbers lean toward a few values, so these go through enough farms to meet every card.
fn many_fates() -> List<Fate> { List.filled_by(3000, n => fate_of(n / 3, Comma.all[n % 3])) }

// Those of the family whom a card names, apart from Rose. "Mary Ann Lee" is one person, not three.
fn named_in(card: Str) -> Set<Person> {
  var rest: Text = card, named = Set<Person>()
  for who in [Person.mary_ann_lee, :mary_ann, :ann_lee, :mary, :lee] {
    if rest.contains(who.called) { named.add(who) }
    rest = rest.replace(who.called, "")
  }

  named
}

test "a card names only those whom its scene is about, so no heir leaves or begs" {
  for fate in many_fates() {
    for scene in story.scenes(fate) {
      about: List<Person> = match scene {
        :reading | :venture => will.heirs(fate.comma)
        :funeral | :dance => [fate.steward]
        :letter | :knock | :too_proud => [fate.wanderer]
        :turned_away => [fate.steward, fate.wanderer]
        :room_given(guest) => [fate.steward, guest]
        :pear_saved(who) | :rose_takes_in(who) => [who]
        :parting | :finale => continue  // These have tests of their own.
        else => []
      }

      card = words(fate, scene).replace("The label on her coat says Mary.", "")
      expect named_in(card) == Set.of(about.filter(who => who.is_family and who != :rose))
    }
  }
}

test "the other heir has a word about the scheme, and Mary Ann Lee has nobody to hear from" {
  expect Comma.all.map(comma => words(fate_of(273, comma), :venture)) == [
    "Mary has a great scheme. It is sheep. Ann Lee thinks them poorly designed, and starts on a shearing engine.",
    "Mary Ann has a great scheme. Bees, who will work for nothing and never read a will. Lee is all for anything that does the work.",
    "Mary Ann Lee has a great scheme. A racehorse named Codicil, who is certain to win.",
  ]
}

test "no two heirs say the same of a scheme, and none says the same of two" {
  shared = many_fates().filter(fate => fate.comma != :after_lee)
  schemes = Set.of(shared.map(fate => (fate.steward, fate.venture)))
  last_words = Set.of(shared.map(fate => "{words(fate, :venture).cut_last(' ').1 else ""}"))
  expect schemes.size == 8 and last_words.size == 8
}

fn parting_openings(comma: Comma) -> Set<Text> {
  fates = many_fates().filter(fate => fate.comma == comma)
  Set.of(fates.map(fate => words(fate, :parting).words().list()[..4].join(" ")))
}

test "each comma has its own two partings" {
  expect parting_openings(:after_mary) == Set.of(["Mary Ann heard half", "Lee asks to hear"])
  expect parting_openings(:after_ann) == Set.of(["Mary Ann Lee has", "Mary scratches at the"])
  expect parting_openings(:after_lee) == Set.of(["Four people heard their", "“All of that is"])
}

test "the last card has the tree and the guests that the filters count" {
  for fate in many_fates() {
    card = words(fate, :finale)
    expect card.starts_with("Under the pear tree") == grants(fate, :pear_survived)
    expect card.starts_with("Beside the stump") == (fate.rescuer is none and not fate.replants)
    expect named_in(card).is_empty() != grants(fate, :room_for_the_left_out)

    guests = Person.all.filter(who => fate.lodger == who or grants(fate, :rose_took_in(who)))
    expect card.contains("to whoever knocks") == guests.is_empty()
    if card.cut_text("She remembers ") is (_, some(rest)) {
      remembered = rest.cut(',').0.split_text(" and ").list()
      expect remembered.sorted() == guests.map(who => who.called).sorted()
    }
  }
}

// A card about one of these has one of its words.
table hints_of_venture(venture: Venture) -> Str {
  :sheep     => "sheep Wool"
  :geese     => "Geese geese quills"
  :bees      => "Bees bees honey"
  :windmill  => "windmill grinds stillest"
  :racehorse => "Codicil"
  :tower     => "ruin poet"
}

table hints_of_peril(peril: Peril) -> Str {
  :storm => "gale sky moors washing"
  :frost => "frost leaf lantern furs burns"
  :fire  => "rick house pail buckets"
  :debt  => "pearwood rulers figures pearls train"
}

table hints_of_romance(romance: Romance) -> Str {
  :wedding => "marries"
  :refusal => "gate “No"
  :voyage  => "home"
}

test "the cards tell of the scheme, the romance and the peril that the pictures show" {
  for fate in many_fates() {
    for scene in story.scenes(fate) {
      hints = match scene {
        :venture | :success | :failure => hints_of_venture(fate.venture)
        :courtship => hints_of_romance(fate.romance)
        :peril | :pear_saved(_) | :pear_lost => hints_of_peril(fate.peril)
        else => continue
      }

      card = words(fate, scene)
      expect hints.words().any(hint => card.contains(hint))
    }
  }
}
