import ./samples { AnyRace }
import ./village

test "each reversal has an arrow and a key, and each ducking a splash" (sample: AnyRace) {
  ridden = sample.ride()
  drawn = on_map(ridden).into_text()
  expect drawn.count("class='arrow'") == ridden.reversals.size
  expect key(ridden, 1000).svg.text().count("class='key'") == ridden.reversals.size
  for start in village.Start.all {
    expect drawn.count("({ridden.pupils.at(start).short_name()})") == ridden.duckings(start)
  }
}

test "no letter hides another" (sample: AnyRace) {
  letters = story.incidents(sample.ride()).map(incident => route(incident)[0])
  for index, a in letters { expect letters[..index].all(b => (a - b).length() > 20) }
}
