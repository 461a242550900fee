// Float lengths: how `whole_units` rounds them, and how a cover behaves on the distances it gives.
import landmarks { Cover, Nearest, max_distance, max_length, unmeasurable, whole_units }
import random
import ./helpers { counts }

// A side may be unmeasurable, which gets an item refused. Otherwise none may be too long.
fn expect_triangle(sides: [Int]) {
  if not sides.has(unmeasurable) { expect sides.all(side => side <= sides.sum() - side) }
}

fn units_apart(a: Int, b: Int) -> Int { whole_units(a, b, F64((a - b).abs())) }

fn in_thousandths(a: F64, b: F64) -> Int { whole_units(a, b, (a - b).abs() * 1000.0) }

// ---- Rounding, and items that are 0 apart

test "whole units round up and add one, except for up to a third of a unit between equal items" {
  lengths = [0.0, -0.0, 1e-300, 0.1, 0.3, 0.4, 1.0, 1.5, 5.0]
  expect lengths.map(length => whole_units("a", "a", length)) == [0, 0, 0, 0, 0, 2, 2, 3, 6]
  expect lengths.map(length => whole_units("a", "b", length)) == [1, 1, 2, 2, 2, 2, 2, 3, 6]
  expect whole_units("a", "a", 0.3333333333333333) == 0
  expect whole_units("a", "a", 0.33333333333333337) == 2
  expect whole_units("a", "b", F64(max_length)) == (1 << 48) + 1
}

data Place { latitude: F64, longitude: F64 }

// The spherical law of cosines, by which a place can be 0.095 meters from itself.
fn meters_by_cosines(a: Place, b: Place) -> Int {
  (from, to) = (a.latitude.to_radians(), b.latitude.to_radians())
  turn = (a.longitude - b.longitude).to_radians()
  cosine = from.sin() * to.sin() + from.cos() * to.cos() * turn.cos()
  whole_units(a, b, 6_371_000.0 * min(cosine, 1.0).acos())
}

test "places are kept and found again, though their formula puts some a little way from themselves" {
  places = List.filled_by(90, degrees => Place { latitude: F64(degrees), longitude: 10.0 })
  var cover = Cover<Place>.new(100, meters_by_cosines)
  for place in places { expect cover.add(place).outcome == :kept }
  for index, place in places {
    expect cover.add(place).outcome == :covered(Nearest { index, distance: 0 })
  }

  expect cover.landmarks.map(landmark => landmark.count) == List.filled(90, 2)
  expect cover.radius == 0
}

// ---- The triangle inequality

test "whole units obey the triangle inequality where floats and plain rounding don't" {
  var plain_breaks = 0
  places = List.filled_by(30, tenths => F64(tenths) / 10.0)
  for a in places {
    for b in places {
      for c in places {
        expect in_thousandths(a, c) <= in_thousandths(a, b) + in_thousandths(b, c)
        rounded = [(a, c), (a, b), (b, c)].map(((from, to)) => ((from - to).abs() * 1000.0).ceil())
        if rounded[0] > rounded[1] + rounded[2] { plain_breaks += 1 }
      }
    }
  }

  expect plain_breaks > 0
}

// This is the README's example, which rounds several times in each length.
data Point { x: F64, y: F64 }

fn millimeters_apart(a: Point, b: Point) -> Int {
  whole_units(a, b, (a.x - b.x).hypot(a.y - b.y) * 1000.0)
}

fn sides_of(a: Point, b: Point, c: Point) -> [Int; 3] {
  [millimeters_apart(a, b), millimeters_apart(b, c), millimeters_apart(a, c)]
}

test "several roundings don't break the triangle inequality for a length just under 2^52" {
  sides = sides_of(
    Point { x: -1959003866162.6274, y: -48212068612.84787 },
    Point { x: -1486701432460.4631, y: -36588468612.37015 },
    Point { x: 2518140931576.6123, y: 61972712492.80619 },
  )

  expect_triangle(sides)
  expect sides[2] == unmeasurable
}

// Points in a row leave the inequality no slack of its own.
test "points in a row obey the triangle inequality at every scale" (seed: u64) {
  var rng = random.new(seed)
  for bits in -4..=62 {
    for _ in 0..20 {
      angle = 7.0 * rng.float()
      row = List.filled_by(3, _ => {
        meters = (rng.float() - 0.5) * F64(2).powi(bits) / 1000.0
        Point { x: meters * angle.cos(), y: meters * angle.sin() }
      })

      sides = sides_of(row[0], row[1], row[2])
      expect bits > 48 or not sides.has(unmeasurable)
      expect_triangle(sides)
    }
  }
}

// Compass bearings are in degrees, and their distances in thousandths of a degree.
fn turn_between(a: F64, b: F64) -> Int {
  turn = (a - b).abs() % 360.0
  whole_units(a, b, min(turn, 360.0 - turn) * 1000.0)
}

// 0 and 360 are both north, but their lengths to 0.1 come out as 100 and 100.00000000002.
test "a place that's written in two ways is within the radius in both" {
  bearings = [0.1, 0.0, 360.0, 180.0]
  var cover = Cover<F64>.new(2, turn_between)
  for bearing in bearings { _ = cover.add(bearing) }

  for bearing in bearings {
    expect cover.landmarks.any(landmark => turn_between(bearing, landmark.item) <= cover.radius)
  }
}

// A reading is at a place on a line, which can be written in several ways. Places are a sixth of a
// unit apart, so that many lengths are next to a whole number.
type Sixths = Int where 0 <= it <= 24
type Spelling = Int where 0 <= it <= 2
data Reading { sixths: Sixths, spelling: Spelling }

// A formula's errors come from its seed. Some make none between readings at the same place.
data Formula { seed: u64, is_exact_in_place: Bool }

// The length is off by up to a third of a unit, in a way that spellings affect.
fn rough_length(a: Reading, b: Reading, formula: Formula) -> F64 {
  if formula.is_exact_in_place and a.sixths == b.sixths { return 0.0 }
  codes = [a, b].map(reading => 3 * reading.sixths + reading.spelling).sorted()
  var rng = random.new(formula.seed +% u64(100 * codes[0] + codes[1]))
  (F64((a.sixths - b.sixths).abs()) / 6.0 + (2.0 * rng.float() - 1.0) / 3.0).abs()
}

fn roughly_apart(a: Reading, b: Reading, formula: Formula) -> Int {
  whole_units(a, b, rough_length(a, b, formula))
}

type Limit = Int where 1 <= it <= 4

test "rough lengths give distances that a cover can rely on" (
  limit: Limit,
  readings: [Reading; 8],
  formula: Formula,
) {
  var cover = Cover<Reading>.new(limit, roughly_apart(_, _, formula))
  for reading in readings { _ = cover.add(reading) }

  for a in readings {
    expect roughly_apart(a, a, formula) == 0
    expect cover.landmarks.any(landmark => roughly_apart(a, landmark.item, formula) <= cover.radius)
    for b in readings {
      for c in readings {
        expect_triangle(
          [(a, b), (b, c), (a, c)].map(((from, to)) => roughly_apart(from, to, formula))
        )
      }
    }
  }
}

// ---- Lengths that are too long

test "a length that can't be a distance is unmeasurable" {
  length = each(F64(max_length) + 0.0625, -0.5, -0.1, F64(max_distance), F64.infinity(), 0.0 / 0.0)
  expect whole_units("a", each("a", "b"), length) == unmeasurable
}

test "places that are too far apart for a float to be exact are refused" {
  (middle, far) = ((1 << 55) + 3, (1 << 56) + 9)
  expect_triangle([units_apart(0, middle), units_apart(middle, far), units_apart(0, far)])

  var cover = Cover<Int>.new(3, units_apart)
  expect cover.add(0).outcome == :kept
  expect cover.add(each(middle, far)) fails :out_of_range(unmeasurable)
}

// Each place is near a multiple of 2^46, so lengths fall on either side of the longest.
type Quarters = Int where -6 <= it <= 6
type Nudge = Int where -2 <= it <= 2

// Two such items have no distance, so the claims about a flow don't apply.
test "accepted items are covered even if some are too far apart to measure" (
  limit: Limit,
  places: [(Quarters, Nudge)],
) {
  merges = each(false, true)
  var cover = Cover<Int>.new(limit, units_apart), added = List<Int>()
  for (quarters, nudge) in places {
    place = quarters * (1 << 46) + nudge
    _ = cover.add(place) catch _ { continue }
    added.push(place)

    // The oldest landmark departs if it can, since a newer heir was never measured from its items.
    if merges {
      numbers = cover.landmarks.map(landmark => landmark.number)
      for heir in numbers {
        _ = cover.merge(numbers[0], heir) catch _ {}
      }
    }

    for item in added {
      expect cover.landmarks.any(landmark => (item - landmark.item).abs() <= landmark.reach)
    }

    for landmark in cover.landmarks {
      expect 0 <= landmark.farthest.distance <= landmark.reach <= cover.radius
      expect landmark.farthest.distance == units_apart(landmark.farthest.item, landmark.item)
    }
  }
}

test "a landmark that's too far away to measure gets an item refused, even beside another" {
  var cover = Cover<Int>.new(2, units_apart)
  for place in [0, -5, 100, 1 << 48] { _ = cover.add(place) }
  expect cover.landmarks.map(landmark => landmark.item) == [0, 1 << 48] and cover.radius > 5
  expect cover.nearest(-5) fails :out_of_range(unmeasurable)
  expect cover.add(-5) fails :out_of_range(unmeasurable)
}

test "a merge is refused if its farthest example is too far from the heir to measure" {
  sixteenth = 1 << 44
  var cover = Cover<Int>.new(2, units_apart)
  for place in [0, -6, 6, 15, 8] { _ = cover.add(place * sixteenth) }

  // The reach would fit, but -6 came before 15, and is 21 sixteenths of the longest length from it.
  expect cover.landmarks.map(landmark => landmark.item) == [0, 15 * sixteenth]
  expect cover.landmarks[0].farthest.item == -6 * sixteenth and cover.radius > 22 * sixteenth
  before = copy cover
  expect cover.merge(1, 4) fails :negative_distance(unmeasurable)
  expect cover == before
}

// ---- NaNs

test "an item that isn't a number is refused, even if it comes first" {
  var cover = Cover<F64>.new(3, in_thousandths)
  expect cover.add(0.0 / 0.0) fails :not_zero_to_itself(unmeasurable)
  expect cover.add(1.5).outcome == :kept
  expect cover.add(0.0 / 0.0) fails :out_of_range(unmeasurable)
  expect counts(cover) == [(1.5, 1)] and cover.seen == 1
}

data Weather { degrees: F64, humidity: F64 }

fn degrees_apart(a: Weather, b: Weather, passes_whole: Bool) -> Int {
  length = (a.degrees - b.degrees).abs()
  if passes_whole { whole_units(a, b, length) } else { whole_units(a.degrees, b.degrees, length) }
}

test "an item that holds a NaN is kept only if the NaN isn't passed to whole_units" {
  passes_whole = each(false, true)
  var cover = Cover<Weather>.new(3, degrees_apart(_, _, passes_whole))
  expect cover.add(Weather { degrees: 20.0, humidity: 0.5 }).outcome == :kept

  hot = Weather { degrees: 90.0, humidity: 0.0 / 0.0 }
  if passes_whole {
    expect cover.add(hot) fails :not_zero_to_itself(1)
  } else {
    expect cover.add(hot).outcome == :kept
  }
}
