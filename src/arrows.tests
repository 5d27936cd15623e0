import ./samples { AnyRace }
import ./village

test "each reversal has an arrow and a key, and each ducking a splash" (sample: AnyRace) {
  ridden = sample.ride()
  drawn = on_map(ridden).into_text()
  expect drawn.count("class='arrow'") == ridden.reversals.size
  expect key(ridden, 1000).svg.text().count("class='key'") == ridden.reversals.size
  for start in village.Start.all {
    expect drawn.count("({ridden.pupils.at(start).short_name()})") == ridden.duckings(start)
  }
}

test "no letter hides another" (sample: AnyRace) {
  letters = story.incidents(sample.ride()).map(incident => route(incident)[0])
  for index, a in letters { expect letters[..index].all(b => (a - b).length() > 20) }
}

test "a long name goes under its splash, and the widest are set smaller" {
  (name, place, size) = each(
    ("Roderick", "42 10", "11.5"),
    ("Featherstone", "0 29", "11.5"),
    ("花".repeat(12), "0 29", "8"),
  )
  class = samples.class_of([("Cyril", :cyril), (name, :brian)])
  model = samples.brian_ducked()
  pupils = village.Pair { gate: class[0], shed: class[1] }
  ridden = race.ride(model.evening, pupils, village.pair_of(start => model.rider(start, 0).memory))
  drawn = on_map(ridden).into_text()
  expect drawn.contains("translate({place})") and drawn.contains("font-size='{size}'>({name})")
}
