// The words on the title card that comes before each scene.
import ../rules/fate { Fate, Peril, Romance, Venture }
import ../rules/luck
import ../rules/people { Person, roll_call }
import ../rules/story { Scene }
import ../rules/will { Comma }

// Some things can be told in two ways, and each copy keeps to one.
type Telling = first | second

pub fn words(fate: Fate, scene: Scene) -> Text {
  spec film = story.scenes(fate)

  // The first card names the heirs, and the second counts those who are left out.
  claim if scene == :reading {
    result.ends_with("The farm goes to {roll_call(will.heirs(fate.comma))}.")
  }

  claim if scene == :parting { true_partings[Int(fate.comma)].has(result) }

  // The scheme's card names both grown heirs, if there are two.
  claim if scene == :venture {
    result.starts_with("{fate.steward.called} has a great scheme.") and every heir: Person {
      if will.inherits(fate.comma, heir) and heir != fate.steward and heir != :rose {
        result.ends_with(" {heir.called} {opinion(heir, fate.venture)}")
      }
    }
  }

  // The last has the tree that the film left, and remembers just those who were given a room.
  claim if scene == :finale {
    result.starts_with(
      if not film.has(:pear_lost) {
        "Under the pear tree,"
      } else if film.has(:replanting) {
        "Beside a very young pear tree,"
      } else {
        "Beside the stump,"
      }
    )
  }

  claim if scene == :finale {
    guests = story.ending(fate).guests
    if guests.is_empty() {
      result.ends_with("It says “to whoever knocks.”")
    } else {
      result.ends_with("She remembers {roll_call(guests)}, and uses no commas.")
    }
  }

  // A scene that a filter looks for says what happened.
  claim match scene {
    :pear_saved(_) => result.ends_with("The pear tree stands.")
    :pear_lost => result.ends_with("The pear tree is gone.")
    :success => result.starts_with("The scheme pays!")
    :failure => result.starts_with("The scheme fails.")
    :room_given(guest) => result.starts_with("{fate.steward.called} gives {guest.called} a room")
    :rose_takes_in(guest) => result.starts_with("Rose takes in {guest.called}.")
    :turned_away => result.ends_with(" {fate.wanderer.called} is turned away.")
    else => true
  }

  telling = Telling.all[luck.below(fate.id, story.year(fate, scene) + 100, 2)]
  (steward, wanderer) = (fate.steward.called, fate.wanderer.called)
  match scene {
    :reading =>
      "The will is read under the pear tree. The farm goes to {roll_call(will.heirs(fate.comma))}."
    :parting => parting(fate.comma, telling)
    :venture => announcement(fate)
    :letter => "A letter from {wanderer}, who {news(fate.wanderer, telling)}"
    :success => "The scheme pays! {success(fate.venture)}"
    :failure => "The scheme fails. {failure(fate.venture)}"
    :room_given(guest) => "{steward} gives {guest.called} a room, {terms(fate.steward)}"
    :courtship => courtship(fate.romance, telling)
    :peril => threat(fate.peril)
    :pear_saved(rescuer) => "{rescuer.called} {rescue(rescuer, fate.peril)} The pear tree stands."
    :pear_lost => "{loss(fate.peril)} The pear tree is gone."
    :war => war(telling)
    :rose_takes_in(guest) => "Rose takes in {guest.called}. {welcome(guest, telling)}"
    :funeral => "{steward} dies {last_days(fate.steward)} Rose goes on lighting the lamp."
    :dance => dance(steward, telling)
    :knock => "Snow, and somebody at the gate. It is {wanderer}, {remains(fate.wanderer)}"
    :turned_away => "{steward} {refusal(fate.steward, telling)} {wanderer} is turned away."
    :too_proud => "{wanderer} {hesitation(telling)}"
    :replanting => replanting(telling)
    :finale => finale(fate)
  }
}

table parting(comma: Comma, telling: Telling) -> Str {
  :after_mary | :first  => "Mary Ann heard half of her name, and had already stood up. Three go down the lane."
  :after_mary | :second => "Lee asks to hear it again, faster. It is no use. Three go down the lane."
  :after_ann  | :first  => "Mary Ann Lee has been cut in two, and neither half is her. Three go down the lane."
  :after_ann  | :second => "Mary scratches at the comma, in case it is a fly. Three go down the lane."
  :after_lee  | :first  => "Four people heard their names, and none of them was meant. They go down the lane."
  :after_lee  | :second => "“All of that is one woman?” It is. Four go down the lane, and Rose waves."
}

// A parting is true if it counts those who are left out, and doesn't open with an heir among them.
fn is_true_parting(card: Str, comma: Comma) -> Bool {
  leaving = will.left_out(comma)
  subject = people.family.filter(who => card.starts_with(who.called)).max_by(who => who.called.size)
  if subject is some(who) and not leaving.has(who) { return false }
  card.contains("Three ") == (leaving.size == 3) and card.contains("Four ") == (leaving.size == 4)
}

// The build works out which partings suit each comma, which spares the prover a search of them.
const true_partings: List<List<Text>> =
  Comma.all.map(comma => partings.filter(card => is_true_parting(card, comma)))

const partings: List<Text> =
  Comma.all.flat_map(comma => Telling.all.map(telling => "{parting(comma, telling)}"))

fn announcement(fate: Fate) -> Text {
  plan = "{fate.steward.called} has a great scheme. {scheme(fate.venture)}"
  other = will.heirs(fate.comma).first_where(heir => heir != fate.steward and heir != :rose)
    else return plan
  "{plan} {other.called} {opinion(other, fate.venture)}"
}

table scheme(venture: Venture) -> Str {
  :sheep     => "It is sheep."
  :geese     => "Geese, which need nothing but grass and an enemy."
  :bees      => "Bees, who will work for nothing and never read a will."
  :windmill  => "A windmill, built from a picture of one."
  :racehorse => "A racehorse named Codicil, who is certain to win."
  :tower     => "A ruined tower, quite new, at sixpence a look."
}

// Each of them hears of only two schemes. Mary Ann Lee shares the farm with nobody but Rose.
table opinion(heir: Person, venture: Venture) -> Str {
  :mary     | :windmill  => "asks what the picture cost."
  :mary     | _          => "approves of the wages."
  :mary_ann | :racehorse => "thinks he has a kind face, and sings to him."
  :mary_ann | _          => "is delighted, and has a lullaby for each."
  :ann_lee  | :sheep     => "thinks them poorly designed, and starts on a shearing engine."
  :ann_lee  | _          => "says that she could build something quieter."
  _         | :bees      => "is all for anything that does the work."
  _         | _          => "likes the odds, and bets on the geese."
}

table success(venture: Venture) -> Str {
  :sheep     => "Wool is up, and Rose has boots that nobody has worn before."
  :geese     => "Every clerk in the county writes with their quills."
  :bees      => "The honey tastes of pears, and a bishop sends for more."
  :windmill  => "It turns the wrong way, and grinds beautifully."
  :racehorse => "Codicil is stung by a wasp, and wins at forty to one."
  :tower     => "A poet is unhappy in it, and the trains bring hundreds."
}

table failure(venture: Venture) -> Str {
  :sheep     => "One sheep finds a gap in the hedge. The rest agree."
  :geese     => "They were wild geese. In October they remember."
  :bees      => "The bees swarm to the vicarage, and will not be spoken to."
  :windmill  => "It is the stillest year that anyone can recall."
  :racehorse => "Codicil runs splendidly, in another direction."
  :tower     => "The ruin is too faithful, and falls down."
}

table news(wanderer: Person, telling: Telling) -> Str {
  :mary     | :first  => "keeps house for a judge, and corrects his punctuation."
  :mary     | :second => "keeps a lighthouse now. She asks if anyone has oiled the gate."
  :mary_ann | :first  => "sings on a pier, between a conjuror and some dogs."
  :mary_ann | :second => "nurses other people’s children. She asks how tall Rose is."
  :ann_lee  | :first  => "mends looms in the north, and has nearly all her fingers."
  :ann_lee  | :second => "has gone by bicycle as far as Trieste."
  :lee      | :first  => "has struck gold, almost, and wonders about five pounds."
  :lee      | :second => "plays waltzes on a steamer, and is sick in three-four time."
  _         | :first  => "is “much in society.” The address is over a fishmonger’s."
  _         | :second => "trims hats for women whom she used to cut."
}

table terms(steward: Person) -> Str {
  :mary     => "“until Tuesday.” She does not say which."
  :mary_ann => "and the good quilt. She had been airing it for years."
  :ann_lee  => "in return for holding the other end of things."
  :lee      => "having lost it at cards. He had to cheat to manage it."
  else      => "since it is no fun being grand with nobody to see."
}

table courtship(romance: Romance, telling: Telling) -> Str {
  :wedding | :first  => "Rose marries the farrier. She reads the register twice before she signs."
  :wedding | :second => "A man comes to tune the piano. There is no piano. Rose marries him."
  :refusal | :first  => "A suitor admires Rose’s eyes, and then her acreage. She shows him the gate."
  :refusal | :second => "The curate proposes. “No, thank you,” says Rose, with the comma just so."
  :voyage  | :first  => "Rose goes to look at the sea. It is very well, but it has no pears. She comes home."
  :voyage  | :second => "Rose runs away to be a typist, and is home for the lambing."
}

table threat(peril: Peril) -> Str {
  :storm => "The great gale. At midnight the pear tree begins to lean."
  :frost => "A black frost in May, with the pear tree in full blossom."
  :fire  => "A dry August. The rick catches, and the wind is toward the pear tree."
  :debt  => "The scheme is still not paid for. A man calls who buys pearwood."
}

table rescue(rescuer: Person, peril: Peril) -> Str {
  :mary         | _      => "goes through his figures until he owes her ninepence."
  :mary_ann     | _      => "keeps a lantern under it all night, singing to stay awake."
  :ann_lee      | _      => "moors it to the mangle with a knot of her own invention."
  :lee          | _      => "is just getting home at that hour, and sacrifices a pail of cider."
  :mary_ann_lee | :debt  => "pays him with her pearls. It surprises everyone that they are real."
  :mary_ann_lee | _      => "wraps it in her furs, and stands by in her nightgown, glaring."
  _             | :storm => "ties the washing line round it, and holds on until dawn."
  _             | :frost => "burns the lawyer’s letters under it. There are just enough."
  _             | :fire  => "carries ninety buckets, and counts them aloud."
  _             | :debt  => "stands in front of it until he has missed his train."
}

table loss(peril: Peril) -> Str {
  :storm => "In the morning there is a great deal of sky."
  :frost => "They wait all summer for one leaf."
  :fire  => "They can save the house or the tree."
  :debt  => "It makes four hundred rulers, for clerks."
}

table war(telling: Telling) -> Str {
  :first  => "The men go by the gate in fours, singing. Rose gets the harvest in."
  :second => "War. Everyone who ever stole a pear marches past, and Rose knows each by name."
}

table welcome(guest: Person, telling: Telling) -> Str {
  :mary         | :first  => "“I shall not stay,” says Mary, and asks for the keys."
  :mary         | :second => "“That gate wants oil,” says Mary, and weeps."
  :mary_ann     | :first  => "“You used to sing me to sleep. It is my turn.”"
  :mary_ann     | :second => "By morning there is singing in the scullery."
  :ann_lee      | :first  => "“Everything is broken,” says Rose. “I saved it for you.”"
  :ann_lee      | :second => "The clock, which stopped in 1888, is going by supper."
  :lee          | :first  => "He has one string left, and plays her everything on it."
  :lee          | :second => "“I can’t pay.” “You never could. Wipe your feet.”"
  :mary_ann_lee | :first  => "The hat is given a chair of its own."
  :mary_ann_lee | :second => "“Which of me may come in?” “All three.”"
  :clerk        | :first  => "“It was my comma, miss. I sneezed.” “Then come out of the cold.”"
  :clerk        | :second => "He has always wondered how it came out."
  :soldier      | :first  => "He has lost his name. The family has plenty."
  :soldier      | :second => "He asks only for water, and stays to dig a well."
  :foundling    | :first  => "The label on her coat says Mary. “We shall call you Joan.”"
  :foundling    | :second => "Rose knows what it is to come at the end of a sentence."
  _             | :first  => "She has brought her bobbins, and the key to a street that is gone."
  _             | :second => "They have no word in common, and never misunderstand each other."
}

table last_days(steward: Person) -> Str {
  :mary     => "with the accounts made up to that morning."
  :mary_ann => "in the middle of a verse."
  :ann_lee  => "with a better hinge half drawn."
  :lee      => "owing everyone, and everyone comes."
  else      => "in her hat. The mason charges for three."
}

fn dance(steward: Str, telling: Telling) -> Text {
  match telling {
    :first => "The first good harvest of the peace. {steward}, who is too old to dance, dances."
    :second =>
      "{steward} has a birthday, and will not say which. There is dancing until milking time."
  }
}

table remains(wanderer: Person) -> Str {
  :mary     => "with a ring of keys that open nothing."
  :mary_ann => "who has sung her voice away."
  :ann_lee  => "who has had to sell the bicycle."
  :lee      => "in the coat that he left in."
  else      => "under what is left of the hat."
}

table refusal(steward: Person, telling: Telling) -> Str {
  :mary     | _       => "has counted the potatoes, and Rose is asleep."
  :mary_ann | _       => "is hard for once in her life, and never sings again."
  :ann_lee  | _       => "has filled the spare room with an engine, and Rose is out."
  :lee      | _       => "is expecting the bailiff, and shouts that they have all moved."
  _         | :first  => "reaches the door first. “The will was perfectly clear.”"
  _         | :second => "comes to the door to say that she is not at home."
}

table hesitation(telling: Telling) -> Str {
  :first  => "counts the lit windows, and cannot knock. Rose finds only footprints."
  :second => "hears laughter inside, and will not spoil it. Rose is a minute too late."
}

table replanting(telling: Telling) -> Str {
  :first  => "In the pocket of a very small pinafore, Rose finds one pear pip."
  :second => "“Plant pears for your heirs,” the saying goes. Rose fetches the spade."
}

fn finale(fate: Fate) -> Text {
  ending = story.ending(fate)
  place = match ending.pear_tree {
    :standing => "Under the pear tree"
    :stump => "Beside the stump"
    :sapling => "Beside a very young pear tree"
  }

  if ending.guests.is_empty() {
    return "{place}, Rose makes her own will. It says “to whoever knocks.”"
  }

  "{place}, Rose makes her own will. She remembers {roll_call(ending.guests)}, and uses no commas."
}
