test "distances are in meters, all the way around the earth" {
  pole = Place { name: "North Pole", latitude: 90.0, longitude: 0.0 }
  expect meters_between(pole, pole) == 0
  expect meters_between(pole, Place { ..pole, latitude: -90.0 }) / 1000 == 20_015
  expect meters_between(cities[0], cities[2]) / 1000 == 5_970
}

test "every place is covered, and the rare one is a landmark" {
  cover = summarize(5_000)
  each_place(5_000, place => {
    expect cover.landmarks.any(landmark => meters_between(place, landmark.item) <= cover.radius)
  })

  expect cover.landmarks.any(landmark => landmark.item.name == "Svalbard" and landmark.count == 1)
}

// Places along a meridian leave the inequality no slack, and the formula is at its roughest from
// one pole to the other.
test "distances obey the triangle inequality from pole to pole" (seed: u64) {
  var rng = random.new(seed)
  for digits in 0..12 {
    nudge = F64(10).powi(-digits)
    latitudes = [90.0 - nudge * rng.float(), 178.0 * rng.float() - 89.0, nudge * rng.float() - 90.0]
    [a, b, c] = latitudes.map(latitude => Place { name: "", latitude, longitude: 0.0 }) else never
    expect meters_between(a, c) <= meters_between(a, b) + meters_between(b, c)
    expect meters_between(a, c) == meters_between(c, a)
  }
}
