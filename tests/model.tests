// Compares a cover with a slow model, which is written from README.md and NOTES.md. The model keeps
// every item, in the group of the landmark that it's counted under.
import landmarks {
  BadDistance, Cover, Example, Landmark, Merge, Nearest, Outcome, Receipt, Witnesses,
}
import random

const farthest = 1 << 60

// A spot with a flaw is one that the distance function gives a bad answer for.
type Flaw = negative | too_far | not_zero
type Spot { x: Int, y: Int, flaw: Flaw? = none }
type Metric = streets | chessboard | columns | tree

fn measure(a: Spot, b: Spot, metric: Metric) -> Int {
  across = (a.x - b.x).abs()
  down = (a.y - b.y).abs()
  apart = match metric {
    :streets => across + down
    :chessboard => max(across, down)
    :columns => across
    :tree => if a.x == b.x {
      0
    } else {
      1 << (63 - u64.wrap(a.x ^ b.x).leading_zeros()).clamp(0, 61)
    }
  }

  match a.flaw else b.flaw {
    none => apart
    some(:negative) => -1 - apart
    some(:too_far) => farthest + 1 + apart
    some(:not_zero) => farthest
  }
}

data Member { spot: Spot, number: Int }

// The first member of a group is its landmark. `candidates` has every member that was ever in the
// running for its farthest example.
type Group { members: List<Member>, candidates: List<Member>, reach: Int = 0 }

fn Group.spot(self) -> Spot { @members[0].spot }
fn Group.number(self) -> Int { @members[0].number }

fn Group.farthest(self, metric: Metric) -> Member {
  @candidates.sorted_by(each => (-measure(each.spot, @spot(), metric), each.number))[0]
}

fn Group.landmark(self, metric: Metric) -> Landmark<Spot> {
  Member { spot, number } = @farthest(metric)
  farthest_example = Example { item: spot, number, distance: measure(spot, @spot(), metric) }
  Landmark {
    item: @spot(),
    number: @number(),
    count: @members.size,
    reach: @reach,
    farthest: farthest_example,
  }
}

type Model {
  limit: Int,
  metric: Metric,
  groups: List<Group> = [],
  radius: Int = 0,
  witnesses: Witnesses<Spot>? = none,
}

fn nearest_group(groups: [Group], spot: Spot, metric: Metric) -> Nearest? {
  distances = groups.map(group => measure(spot, group.spot(), metric))
  distance = try distances.min()
  Nearest { index: try distances.find(distance), distance }
}

fn Model.add(edit self, spot: Spot) -> Receipt fails BadDistance {
  number = @groups.sum(group => group.members.size) + 1
  outcome = @place(Member { spot, number })
  home = @groups.first_where(group => group.members.any(member => member.number == number))
  Receipt { number, landmark: (home else panic("every item is in a group")).number(), outcome }
}

fn Model.place(edit self, member: Member) -> Outcome fails BadDistance {
  spot = member.spot
  if nearest_group(@groups, spot, @metric) is some(found) {
    if found.distance < 0 or found.distance > farthest { fail :out_of_range(found.distance) }
    if found.distance <= @radius {
      @groups[found.index].members.push(member)
      @groups[found.index].candidates.push(member)
      if found.distance > @groups[found.index].reach { @groups[found.index].reach = found.distance }
      return :covered(found)
    }
  }

  to_itself = measure(spot, spot, @metric)
  if to_itself != 0 { fail :not_zero_to_itself(to_itself) }

  @groups.push(Group { members: [member], candidates: [member] })
  if @groups.size <= @limit { return :kept }
  :grew(@grow())
}

fn Model.grow(edit self) -> List<Merge> {
  items = @groups.map(group => group.spot())
  var gaps = List<Int>()
  for index, a in items {
    for b in items[index + 1..] { gaps.push(measure(a, b, @metric)) }
  }

  gap = gaps.min() else panic("there are at least two witnesses")
  @witnesses = Witnesses { items, gap }

  needed = gap + (@groups.map(group => group.reach).max() else panic("there are groups"))
  if @radius == 0 {
    @radius = gap
  } else {
    @radius *= 2
    while @radius < needed { @radius *= 2 }
  }

  var survivors = List<Group>(), merges = List<Merge>()
  for group in @groups {
    found = nearest_group(survivors, group.spot(), @metric)
    if found is some(heir) and (heir.distance <= gap or 2 * heir.distance <= @radius) {
      survivors[heir.index].members.extend(group.members)
      survivors[heir.index].candidates.extend([group.members[0], group.farthest(@metric)])
      through = heir.distance + group.reach
      if through > survivors[heir.index].reach { survivors[heir.index].reach = through }
      merges.push(Merge {
        departing: group.number(),
        heir: survivors[heir.index].number(),
        count: group.members.size,
        distance: heir.distance,
      })
    } else {
      survivors.push(group)
    }
  }

  @groups = survivors
  merges
}

// The fewest centers that cover some places on a line, wherever they're put.
fn centers_needed(places: [Int], radius: Int) -> Int {
  var needed = 0, covered_to = Int.min_value()
  for place in places.sorted() {
    if place > covered_to {
      needed += 1
      covered_to = place + 2 * radius
    }
  }

  needed
}

type Answer = accepted(Receipt) | refused(BadDistance)

// Adds each spot to a cover and a model, and returns their answers, which have to be the same.
fn checked_answers(limit: Int, spots: [Spot], metric: Metric) -> List<Answer> {
  var cover = Cover<Spot>.new(limit, measure(_, _, metric)), model = Model { limit, metric }
  var answers = List<Answer>()
  for spot in spots {
    before = copy cover
    answer = Answer.accepted(cover.add(spot)) catch problem { Answer.refused(problem) }
    expected = Answer.accepted(model.add(spot)) catch problem { Answer.refused(problem) }
    expect answer == expected
    if answer is :refused(_) { expect cover == before }

    expect cover.landmarks == model.groups.map(group => group.landmark(metric))
    expect cover.radius == model.radius and cover.witnesses == model.witnesses
    expect cover.seen == model.groups.sum(group => group.members.size)

    // Every item is within its own landmark's reach, which is within the radius.
    for group in model.groups {
      expect group.members.all(member => measure(member.spot, group.spot(), metric) <= group.reach)
      expect group.reach <= cover.radius
    }

    answers.push(answer)
  }

  for number in 0..=cover.seen + 1 {
    group = model.groups.first_where(each => each.number() == number)
    expect cover.landmark(number) == group.map(each => each.landmark(metric))
  }

  expect cover.radius.ceil_div(8) <= cover.lower_bound()
  if metric is :columns and cover.radius > 0 {
    places = model.groups.flat_map(group => group.members.map(member => member.spot.x))
    expect centers_needed(places, cover.lower_bound() - 1) > limit
  }

  answers
}

// A flow whose spots are up to 2^bits from the origin or from an earlier spot, where bits rises
// steadily between two sizes. That makes clusters at many scales, and growths all the way through.
fn spreading_flow(seed: u64, size: Int, first_bits: Int, last_bits: Int) -> List<Spot> {
  var rng = random.new(seed), spots = List<Spot>()
  for at in 0..size {
    bits = first_bits + (last_bits - first_bits) * at / (size - 1)
    reach = 1 << if rng.chance(0.7) { bits } else { rng.between(0, bits) }
    from = if rng.chance(0.5) and rng.choice(spots) is some(spot) {
      spot
    } else {
      Spot { x: 0, y: 0 }
    }

    spots.push(Spot {
      x: (from.x + rng.between(-reach, reach)).clamp(-farthest, farthest),
      y: (from.y + rng.between(-reach, reach)).clamp(-farthest, farthest),
      flaw: if rng.chance(0.1) { rng.choice(Flaw.all) } else { none },
    })
  }

  spots
}

type Limit = Int where 1 <= it <= 40
type Bits = Int where 0 <= it <= 60

test "a cover agrees with the model" (seed: u64, limit: Limit, a: Bits, b: Bits, metric: Metric) {
  _ = checked_answers(limit, spreading_flow(seed, 30 + 3 * limit, min(a, b), max(a, b)), metric)
}

// Each coordinate is within 1 of a multiple of 2^58, so distances fall on either side of the
// largest.
type Quarters = Int where -4 <= it <= 4
type Nudge = Int where -1 <= it <= 1
type FewLimit = Int where 1 <= it <= 4

test "a cover agrees with the model around the largest distance" (
  limit: FewLimit,
  places: [(Quarters, Nudge)],
) {
  spots = places.map(((quarters, nudge)) => Spot { x: quarters * (1 << 58) + nudge, y: 0 })
  _ = checked_answers(limit, spots, :columns)
}

test "a long flow agrees with the model, and has every kind of answer" {
  limit = each(1, 7, 150)
  answers = checked_answers(limit, spreading_flow(1, 900, 0, 60), each(Metric.all))
  expect answers.count(answer => answer is :accepted(Receipt { outcome: :grew(_), .. })) >= 5
  expect answers.any(answer => answer is :accepted(Receipt { outcome: :kept, .. }))
  expect answers.any(answer => answer is :accepted(Receipt { outcome: :covered(_), .. }))
  expect answers.any(answer => answer is :refused(:not_zero_to_itself(_)))
  expect answers.any(answer => answer is :refused(:out_of_range(distance)) and distance < 0)
  expect answers.any(answer => answer is :refused(:out_of_range(distance)) and distance > farthest)
}
