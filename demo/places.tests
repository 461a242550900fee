test "distances are in meters, all the way around the earth" {
  pole = Place { name: "North Pole", latitude: 90.0, longitude: 0.0 }
  expect meters_between(pole, pole) == 0
  expect meters_between(pole, Place { ..pole, latitude: -90.0 }) / 1000 == 20_015
  expect meters_between(cities[0], cities[2]) / 1000 == 5_970
}

test "every place is covered, and the rare one is a landmark" {
  cover = summarize(5_000)
  each_place(5_000, place => {
    expect cover.landmarks.any(landmark => meters_between(place, landmark.item) <= cover.radius)
  })

  expect cover.landmarks.any(landmark => landmark.item.name == "Svalbard" and landmark.count == 1)
}
