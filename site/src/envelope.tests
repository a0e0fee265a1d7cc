// The encounters are on days 1, 2, 3 and so on.
fn after(encounters: [Encounter], birthday: Day = 500) -> Envelope {
  var envelope = Envelope.posted_on(0)
  for k, encounter in encounters { envelope.record(encounter, Day(k + 1), birthday) }
  envelope
}

fn route(envelope: Envelope) -> Text {
  envelope.postmarks().map(mark => "{mark.planet.label} {mark.day}").join(", ")
}

test "a pass of several days is one postmark, and coming back is another" {
  envelope = after([:passed(:earth), :passed(:mars), :passed(:mars), :nothing, :passed(:mars)])
  expect route(envelope) == "Earth 0, Mars 2, Mars 5"
  expect envelope.latest_postmark() == Postmark { planet: :mars, day: 5 }
  expect envelope.fate == :flying
}

test "a card that reaches Neptune a day early or a day late crashes" {
  arrival: List<Encounter> = [:nothing, :struck(:neptune)]
  expect after(arrival, birthday: 1).fate == :crashed
  expect after(arrival, birthday: 2).fate == :delivered
  expect after(arrival, birthday: 3).fate == :crashed
}

test "the eighth postmark covers the address" {
  envelope = after(Planet.all.map(planet => Encounter.passed(planet)))
  expect envelope.fate == :lost and envelope.latest_postmark().planet == :uranus
}

test "the postmarks are the planets of the whole journey, in order" (encounters: List<Encounter>) {
  var expected: List<Planet> = [:earth], yesterday: Planet? = Planet.earth
  for encounter in encounters {
    if encounter.planet() is some(planet) and yesterday != planet { expected.push(planet) }
    yesterday = encounter.planet()
    if encounter is not :nothing | :passed(_) or expected.size == 8 { break }
  }

  expect after(encounters, birthday: 900_000).postmarks().map(mark => mark.planet) == expected
}

test "a card is given up for lost 120 days after the birthday" {
  expect after(List.filled(129, Encounter.nothing), birthday: 10).fate == :flying
  expect after(List.filled(130, Encounter.nothing), birthday: 10).fate == :lost
}
