test "distances are in meters, all the way around the earth" {
  pole = Place { name: "North Pole", latitude: 90.0, longitude: 0.0 }
  expect meters_between(pole, pole) == 0
  expect meters_between(pole, Place { ..pole, latitude: -90.0 }) / 1000 == 20_015
  expect meters_between(cities[0], cities[2]) / 1000 == 5_970
}

test "every place is covered, and the rare one is a landmark" {
  cover = summarize(5_000)
  each_place(5_000, place => {
    expect cover.landmarks.any(landmark => meters_between(place, landmark.item) <= cover.radius)
  })

  expect cover.landmarks.any(landmark => landmark.item.name == "Svalbard" and landmark.count == 1)
}

test "a landmark shows its reach, and its farthest example unless the reach is 0" {
  var cover = Cover<Place>.new(2, meters_between)
  for place in [cities[0], cities[1], cities[2]] { _ = cover.add(place) }
  expect cover.landmarks.flat_map(describe) == [
    "        2  Lagos (6.50, 3.40)",
    "           reach 5971 km, farthest example 5971 km away: Oslo (59.90, 10.80)",
    "        1  Lima (-12.00, -77.00)",
    "           reach 0 km",
  ]
}

test "the demo prints seven landmarks for its million places, and how tight the radius is" {
  expect main() == 0
  printed = Console.print.calls.map(call => call.args.t)

  // Each landmark takes two lines.
  expect printed[2 * 6..] == [
    "        1  Svalbard (78.20, 15.60)",
    "           reach 0 km",
    "All 1,000,000 places are within 299 km of one of those.",
    "11 of the places are at least 88 km from each other,",
    "so no 10 landmarks could do better than 44 km.",
  ]
}

// Places along a meridian leave the inequality no slack, and the formula is at its roughest from
// one pole to the other.
test "distances obey the triangle inequality from pole to pole" (seed: u64) {
  var rng = random.new(seed)
  for digits in 0..12 {
    nudge = F64(10).powi(-digits)
    latitudes = [90.0 - nudge * rng.float(), 178.0 * rng.float() - 89.0, nudge * rng.float() - 90.0]
    [a, b, c] = latitudes.map(latitude => Place { name: "", latitude, longitude: 0.0 }) else never
    expect meters_between(a, c) <= meters_between(a, b) + meters_between(b, c)
    expect meters_between(a, c) == meters_between(c, a)
  }
}
