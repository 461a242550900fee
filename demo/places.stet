// Summarizes a million locations with at most ten of them. The locations are made up, and most are
// around a few cities, but a rare one from anywhere else is still represented.
import landmarks { Cover, Landmark, whole_units }
import random
import ./layout

data Place { name: Text, latitude: F64, longitude: F64 }

const earth_radius_meters = 6_371_000.0

// The distance along the ground, by the haversine formula.
fn meters_between(a: Place, b: Place) -> Int {
  north = ((b.latitude - a.latitude).to_radians() / 2.0).sin()
  east = ((b.longitude - a.longitude).to_radians() / 2.0).sin()
  narrowing = a.latitude.to_radians().cos() * b.latitude.to_radians().cos()

  // Rounding can take this just past 1 for places on opposite sides of the earth.
  haversine = (north * north + narrowing * east * east).clamp(0.0, 1.0)
  whole_units(a, b, 2.0 * earth_radius_meters * haversine.sqrt().asin())
}

const cities: List<Place> = [
  Place { name: "Lagos", latitude: 6.5, longitude: 3.4 },
  Place { name: "Lima", latitude: -12.0, longitude: -77.0 },
  Place { name: "Oslo", latitude: 59.9, longitude: 10.8 },
  Place { name: "Osaka", latitude: 34.7, longitude: 135.5 },
  Place { name: "Perth", latitude: -32.0, longitude: 115.9 },
]

// Passes `count` places to `visit`. Each is within a degree of a city, apart from the middle one.
fn each_place<E>(count: Int, visit: fn(Place) fails E) fails E {
  var rng = random.new(1)
  for at in 0..count {
    if at == count / 2 {
      visit(Place { name: "Svalbard", latitude: 78.2, longitude: 15.6 })
      continue
    }

    city = cities[rng.below(cities.size)]
    visit(Place {
      name: city.name,
      latitude: city.latitude + 2.0 * rng.float() - 1.0,
      longitude: city.longitude + 2.0 * rng.float() - 1.0,
    })
  }
}

fn summarize(count: Int) -> Cover<Place> {
  var cover = Cover<Place>.new(10, meters_between)
  each_place(count, place => _ = cover.add(place))
  cover
}

fn Place.label(self) -> Text {
  "{@name} ({@latitude.to_fixed(2)}, {@longitude.to_fixed(2)})"
}

// Distances are rounded up, so that a reach is never understated.
fn describe(landmark: Landmark<Place>) -> List<Text> {
  var detail = "reach {landmark.reach.ceil_div(1000)} km"
  if landmark.reach != 0 {
    example = landmark.farthest
    detail.add(
      ", farthest example {example.distance.ceil_div(1000)} km away: {example.item.label()}"
    )
  }

  layout.entry(landmark.count, landmark.item.label(), [detail])
}

fn main() {
  cover = summarize(1_000_000)
  for line in cover.landmarks.flat_map(describe) { Console.print(line) }

  Console.print(
    "All {cover.seen.with_commas()} places are within {cover.radius.ceil_div(1000)} km of one of those."
  )
  if cover.witnesses is some(witnesses) {
    Console.print(
      "{witnesses.items.size} of the places are at least {witnesses.gap / 1000} km from each other,"
    )
    Console.print(
      "so no {cover.limit} landmarks could do better than {cover.lower_bound() / 1000} km."
    )
  }
}
