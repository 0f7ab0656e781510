import ../rules/fate { fate_of }
import ../rules/will { Comma }
import ./cards

const forecasts: List<(Text, Weather)> = [
  ("The great gale", :storm), ("A black frost", :starlight), ("The rick catches", :fire),
  ("Snow,", :snow),
]

test "the weather that a card tells of is in its scene, and lasts through the outcome" {
  var met = Set<Weather>()
  for n in 0..300 {
    fate = fate_of(n / 3, Comma.all[n % 3])
    scenes = story.scenes(fate)
    skies = scenes.map(scene => during(scene, fate.peril))
    for (words, weather) in forecasts {
      if scenes.find_where(scene => cards.words(fate, scene).contains(words)) is some(turn) {
        expect skies[turn..turn + 2] == [weather, weather]
        met.add(weather)
      } else {
        expect weather == :starlight or not skies.has(weather)  // Any night may be starry.
      }
    }
  }

  expect met.size == forecasts.size
}
