// Compares a cover with a slow model, which is written from README.md and NOTES.md. The model keeps
// every item, in the group of the landmark that it's counted under.
import landmarks {
  BadDistance, BadMerge, Cover, Example, Landmark, Merge, Nearest, Outcome, Receipt, Witnesses,
}
import random
import ./spots { Flaw, Metric, Spot, centers_needed, largest_distance, measure }

data Member { spot: Spot, number: Int }

// The first member of a group is its landmark. `candidates` has every member that was ever in the
// running for its farthest example.
type Group { members: List<Member>, candidates: List<Member>, reach: Int = 0 }

fn Group.spot(self) -> Spot { @members[0].spot }
fn Group.number(self) -> Int { @members[0].number }

fn Group.farthest(self, metric: Metric) -> Member {
  @candidates.sorted_by(each => (-measure(each.spot, @spot(), metric), each.number))[0]
}

fn Group.landmark(self, metric: Metric) -> Landmark<Spot> {
  Member { spot, number } = @farthest(metric)
  farthest_example = Example { item: spot, number, distance: measure(spot, @spot(), metric) }
  Landmark {
    item: @spot(),
    number: @number(),
    count: @members.size,
    reach: @reach,
    farthest: farthest_example,
  }
}

// Takes in another group, whose landmark is `distance` away.
fn Group.inherit(edit self, group: Group, distance: Int, metric: Metric) -> Merge {
  @members.extend(group.members)
  @candidates.extend([group.members[0], group.farthest(metric)])
  if distance + group.reach > @reach { @reach = distance + group.reach }
  Merge { departing: group.number(), heir: @number(), count: group.members.size, distance }
}

type Model {
  limit: Int,
  metric: Metric,
  groups: List<Group> = [],
  radius: Int = 0,
  witnesses: Witnesses<Spot>? = none,
}

fn nearest_group(groups: [Group], spot: Spot, metric: Metric) -> Nearest? {
  distances = groups.map(group => measure(spot, group.spot(), metric))
  distance = try distances.min()
  Nearest { index: try distances.find(distance), distance }
}

fn Model.add(edit self, spot: Spot) -> Receipt fails BadDistance {
  number = @groups.sum(group => group.members.size) + 1
  outcome = @place(Member { spot, number })
  home = @groups.first_where(group => group.members.any(member => member.number == number))
  Receipt { number, landmark: (home else panic("every item is in a group")).number(), outcome }
}

fn Model.place(edit self, member: Member) -> Outcome fails BadDistance {
  spot = member.spot
  if nearest_group(@groups, spot, @metric) is some(found) {
    if found.distance < 0 or found.distance > largest_distance {
      fail :out_of_range(found.distance)
    }

    if found.distance <= @radius {
      @groups[found.index].members.push(member)
      @groups[found.index].candidates.push(member)
      if found.distance > @groups[found.index].reach { @groups[found.index].reach = found.distance }
      return :covered(found)
    }
  }

  to_itself = measure(spot, spot, @metric)
  if to_itself != 0 { fail :not_zero_to_itself(to_itself) }

  @groups.push(Group { members: [member], candidates: [member] })
  if @groups.size <= @limit { return :kept }
  :grew(@grow())
}

fn Model.grow(edit self) -> List<Merge> {
  items = @groups.map(group => group.spot())
  var gaps = List<Int>()
  for index, a in items {
    for b in items[index + 1..] { gaps.push(measure(a, b, @metric)) }
  }

  gap = gaps.min() else panic("there are at least two witnesses")
  @witnesses = Witnesses { items, gap }

  needed = gap + (@groups.map(group => group.reach).max() else panic("there are groups"))
  if @radius == 0 {
    @radius = gap
  } else {
    @radius *= 2
    while @radius < needed { @radius *= 2 }
  }

  var survivors = List<Group>(), merges = List<Merge>()
  for group in @groups {
    found = nearest_group(survivors, group.spot(), @metric)
    if found is some(heir) and (heir.distance <= gap or 2 * heir.distance <= @radius) {
      merges.push(survivors[heir.index].inherit(group, heir.distance, @metric))
    } else {
      survivors.push(group)
    }
  }

  @groups = survivors
  merges
}

// No landmark has a flaw, so no distance here is negative.
fn Model.merge(edit self, departing: Int, heir: Int) -> Merge fails BadMerge {
  group = @groups.first_where(each => each.number() == departing) else fail :no_landmark(departing)
  var home = @groups.first_where(each => each.number() == heir) else fail :no_landmark(heir)
  if departing == heir { fail :same_landmark(heir) }

  merge = home.inherit(group, measure(group.spot(), home.spot(), @metric), @metric)
  if home.reach > @radius { fail :too_far(merge.distance) }

  others = @groups.filter(each => each.number() != departing and each.number() != heir)
  @groups = (others + [home]).sorted_by(each => each.number())
  merge
}

type Answer = accepted(Receipt) | refused(BadDistance) | merged(Merge) | not_merged(BadMerge)

fn expect_same(cover: Cover<Spot>, model: Model) {
  metric = model.metric
  expect cover.landmarks == model.groups.map(group => group.landmark(metric))
  expect cover.radius == model.radius and cover.witnesses == model.witnesses
  expect cover.seen == model.groups.sum(group => group.members.size)

  // Every item is within its own landmark's reach, which is within the radius.
  for group in model.groups {
    expect group.members.all(member => measure(member.spot, group.spot(), metric) <= group.reach)
    expect group.reach <= cover.radius
  }
}

// Picks the numbers for a merge. Few pairs are close enough, so it often looks for one that is.
fn Model.pick_pair(self, edit rng: random.Rng) -> (Int, Int) {
  group = rng.choice(@groups) else return (1, 2)
  near = @groups.filter(each => 0 < measure(group.spot(), each.spot(), @metric) <= @radius)
  heir = rng.choice(near) else rng.choice(@groups) else group
  (group.number() + if rng.chance(0.1) { 1 } else { 0 }, heir.number() - rng.below(10) / 9)
}

// Adds each spot to a cover and a model, and returns their answers, which have to be the same. With
// a `merge_seed`, it also asks both for merges between the spots.
fn checked_answers(
  limit: Int,
  spots: [Spot],
  metric: Metric,
  merge_seed: u64? = none,
) -> List<Answer> {
  var cover = Cover<Spot>.new(limit, measure(_, _, metric)), model = Model { limit, metric }
  var answers = List<Answer>(), rng = random.new(merge_seed else 0)
  for spot in spots {
    before = copy cover
    answer = Answer.accepted(cover.add(spot)) catch problem { Answer.refused(problem) }
    expected = Answer.accepted(model.add(spot)) catch problem { Answer.refused(problem) }
    expect answer == expected
    if answer is :refused(_) { expect cover == before }
    expect_same(cover, model)
    answers.push(answer)

    while merge_seed is not none and rng.chance(0.5) {
      (departing, heir) = model.pick_pair(edit rng)
      answers.push(checked_merge(edit cover, edit model, departing, heir))
    }
  }

  for number in 0..=cover.seen + 1 {
    group = model.groups.first_where(each => each.number() == number)
    expect cover.landmark(number) == group.map(each => each.landmark(metric))
  }

  expect cover.radius.ceil_div(8) <= cover.lower_bound()
  if metric is :columns and cover.radius > 0 {
    places = model.groups.flat_map(group => group.members.map(member => member.spot.x))
    expect centers_needed(places, cover.lower_bound() - 1) > limit
  }

  answers
}

fn checked_merge(edit cover: Cover<Spot>, edit model: Model, departing: Int, heir: Int) -> Answer {
  before = copy cover
  answer = Answer.merged(cover.merge(departing, heir)) catch why { Answer.not_merged(why) }
  expected = Answer.merged(model.merge(departing, heir)) catch why { Answer.not_merged(why) }
  expect answer == expected
  if answer is :not_merged(_) { expect cover == before }
  expect_same(cover, model)
  answer
}

// A flow whose spots are up to 2^bits from the origin or from an earlier spot, where bits rises
// steadily between two sizes. That makes clusters at many scales, and growths all the way through.
fn spreading_flow(seed: u64, size: Int, first_bits: Int, last_bits: Int) -> List<Spot> {
  var rng = random.new(seed), spots = List<Spot>()
  for at in 0..size {
    bits = first_bits + (last_bits - first_bits) * at / (size - 1)
    reach = 1 << if rng.chance(0.7) { bits } else { rng.between(0, bits) }
    from = if rng.chance(0.5) and rng.choice(spots) is some(spot) {
      spot
    } else {
      Spot { x: 0, y: 0 }
    }

    spots.push(Spot {
      x: (from.x + rng.between(-reach, reach)).clamp(-largest_distance, largest_distance),
      y: (from.y + rng.between(-reach, reach)).clamp(-largest_distance, largest_distance),
      flaw: if rng.chance(0.1) { rng.choice(Flaw.all) } else { none },
    })
  }

  spots
}

type Limit = Int where 1 <= it <= 40
type Bits = Int where 0 <= it <= 60

// These are the distances that go on growing as a flow spreads.
const wide_metrics: List<Metric> = [:streets, :chessboard, :columns, :tree_width]
type WideMetric = Metric where wide_metrics.has(it)

test "a cover agrees with the model" (
  seed: u64,
  limit: Limit,
  a: Bits,
  b: Bits,
  metric: WideMetric,
) {
  _ = checked_answers(limit, spreading_flow(seed, 30 + 3 * limit, min(a, b), max(a, b)), metric)
}

test "a cover agrees with the model when the user merges too" (
  seed: u64,
  limit: Limit,
  a: Bits,
  b: Bits,
  metric: WideMetric,
) {
  flow = spreading_flow(seed, 30 + 3 * limit, min(a, b), max(a, b))
  _ = checked_answers(limit, flow, metric, ~seed)
}

// Each coordinate is within 1 of a multiple of 2^58, so distances fall on either side of the
// largest.
type Quarters = Int where -4 <= it <= 4
type Nudge = Int where -1 <= it <= 1
type FewLimit = Int where 1 <= it <= 4

test "a cover agrees with the model around the largest distance" (
  limit: FewLimit,
  places: [(Quarters, Nudge)],
  merge_seed: u64,
) {
  spots = places.map(((quarters, nudge)) => Spot { x: quarters * (1 << 58) + nudge, y: 0 })
  _ = checked_answers(limit, spots, :columns)
  _ = checked_answers(limit, spots, :columns, merge_seed)
}

test "a long flow agrees with the model, and has every kind of answer" {
  limit = each(1, 7, 150)
  answers = checked_answers(limit, spreading_flow(1, 900, 0, 60), each(wide_metrics))
  expect answers.count(answer => answer is :accepted(Receipt { outcome: :grew(_), .. })) >= 5
  expect answers.any(answer => answer is :accepted(Receipt { outcome: :kept, .. }))
  expect answers.any(answer => answer is :accepted(Receipt { outcome: :covered(_), .. }))
  expect answers.any(answer => answer is :refused(:not_zero_to_itself(_)))
  expect answers.any(answer => answer is :refused(:out_of_range(distance)) and distance < 0)
  expect answers.any(
    answer => answer is :refused(:out_of_range(distance)) and distance > largest_distance
  )
}

test "a long flow with merges agrees with the model, and has every kind of answer to one" {
  answers = checked_answers(each(7, 40), spreading_flow(1, 900, 0, 60), each(wide_metrics), 2)
  expect answers.count(answer => answer is :accepted(Receipt { outcome: :grew(_), .. })) >= 5
  expect answers.any(answer => answer is :merged(merge) and merge.heir < merge.departing)
  expect answers.any(answer => answer is :merged(merge) and merge.heir > merge.departing)
  expect answers.any(answer => answer is :not_merged(:no_landmark(_)))
  expect answers.any(answer => answer is :not_merged(:same_landmark(_)))
  expect answers.any(answer => answer is :not_merged(:too_far(_)))
}
