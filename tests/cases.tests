// The owner's cases for what each landmark stands for, and for their own merges. Items are whole
// numbers on a line.
import landmarks { Cover, Merge, Receipt, Witnesses }

fn along_line(a: Int, b: Int) -> Int { (a - b).abs() }

// A cover, with the receipt for each item and the radius after it.
data Run { cover: Cover<Int>, receipts: List<Receipt>, radii: List<Int> }

fn run_of(limit: Int, items: [Int]) -> Run {
  var run = Run { cover: Cover<Int>.new(limit, along_line), receipts: [], radii: [] }
  run.add(items)
  run
}

fn Run.add(edit self, items: [Int]) {
  for item in items {
    @receipts.push(@cover.add(item))
    @radii.push(@cover.radius)
  }
}

fn as_written(merge: Merge) -> (Int, Int, Int, Int) {
  (merge.departing, merge.heir, merge.count, merge.distance)
}

fn Run.merge(edit self, departing: Int, heir: Int) -> (Int, Int, Int, Int) {
  as_written(@cover.merge(departing, heir))
}

// The merges that the item with this number caused, as (departing, heir, count, distance).
fn Run.merges(self, number: Int) -> List<(Int, Int, Int, Int)> {
  :grew(merges) = @receipts[number - 1].outcome else return []
  merges.map(as_written)
}

// Each landmark, as (item, number, count, reach).
fn Run.landmarks(self) -> List<(Int, Int, Int, Int)> {
  @cover.landmarks.map(each => (each.item, each.number, each.count, each.reach))
}

// Each landmark's farthest example, as (item, number, distance).
fn Run.examples(self) -> List<(Int, Int, Int)> {
  @cover.landmarks.map(each => (each.farthest.item, each.farthest.number, each.farthest.distance))
}

test "case 1: items are followed through two growths" {
  run = run_of(3, [20, 21, 20, 23, 90, 22, -40, 19])
  expect run.receipts.map(receipt => receipt.number) == [1, 2, 3, 4, 5, 6, 7, 8]
  expect run.receipts.map(receipt => receipt.landmark) == [1, 2, 1, 4, 5, 4, 7, 1]
  expect run.radii == [0, 0, 0, 0, 1, 1, 4, 4]
  expect run.merges(5) == [(2, 1, 1, 1)] and run.merges(7) == [(4, 1, 2, 3)]
  expect run.landmarks() == [(20, 1, 6, 4), (90, 5, 1, 0), (-40, 7, 1, 0)]
  expect run.examples() == [(23, 4, 3), (90, 5, 0), (-40, 7, 0)]
  expect run.cover.landmark(5)?.item == 90
  expect run.cover.landmark(each(0, 3, 4, 9)) is none
}

test "case 2: the new item is merged" {
  run = run_of(3, [0, 10, 20, 30])
  expect run.receipts[3].number == 4 and run.receipts[3].landmark == 3
  expect run.cover.radius == 10 and run.merges(4) == [(2, 1, 1, 10), (4, 3, 1, 10)]
  expect run.landmarks() == [(0, 1, 2, 10), (20, 3, 2, 10)]
  expect run.examples() == [(10, 2, 10), (30, 4, 10)]
}

test "case 3: the radius grows to the gap plus the largest reach, and not the old radius" {
  run = run_of(2, [0, 1, 10, 14, 30])
  expect run.radii == [0, 0, 1, 8, 16] and run.merges(5) == [(3, 1, 2, 10)]
  expect run.cover.witnesses == Witnesses { items: [0, 10, 30], gap: 10 }
  expect run.landmarks() == [(0, 1, 4, 14), (30, 5, 1, 0)]
  expect run.examples() == [(14, 4, 14), (30, 5, 0)]
}

test "case 4: a departing landmark is farther from its heir than its farthest example is" {
  run = run_of(2, [0, 1, 10, 6, 30])
  expect run.radii == [0, 0, 1, 8, 16] and run.merges(5) == [(3, 1, 2, 10)]
  expect run.merges(3) == [(2, 1, 1, 1)] and run.merges(4) == [(4, 3, 1, 4)]
  expect run.landmarks()[0] == (0, 1, 4, 14) and run.examples()[0] == (10, 3, 10)
}

test "case 5: an inherited example with a lower number wins a tie" {
  before = run_of(3, [0, 6, 7, 100, 104, -7])
  expect before.cover.radius == 8
  expect before.cover.landmarks[0].reach == 7 and before.examples()[0] == (-7, 6, 7)

  run = run_of(3, [0, 6, 7, 100, 104, -7, 200])
  expect run.cover.radius == 16 and run.merges(7) == [(2, 1, 2, 6)]
  expect run.landmarks() == [(0, 1, 4, 7), (100, 4, 2, 4), (200, 7, 1, 0)]
  expect run.examples() == [(7, 3, 7), (104, 5, 4), (200, 7, 0)]
}

test "case 6: a later item loses a tie" {
  run = run_of(1, [0, 5, -5])
  expect run.receipts.map(receipt => receipt.landmark) == [1, 1, 1] and run.cover.radius == 5
  expect run.landmarks() == [(0, 1, 3, 5)] and run.examples() == [(5, 2, 5)]
}

test "case 7: a refused item takes no number" {
  var run = run_of(2, [5])
  before = copy run.cover
  expect run.cover.add((1 << 61) + 5) fails :out_of_range(_)
  expect run.cover == before

  repeat = run.cover.add(5)
  expect repeat.number == 2 and repeat.landmark == 1
  expect run.cover.add(7) == Receipt { number: 3, landmark: 3, outcome: :kept }
  expect run.landmarks()[0] == (5, 1, 2, 0) and run.examples()[0] == (5, 1, 0)
}

// The first four cases of a user's own merges begin with this.
fn three_landmarks() -> Run {
  run = run_of(3, [0, 6, 7, 100, 104])
  expect run.cover.radius == 8 and run.cover.witnesses?.items == [0, 6, 100, 104]
  expect run.landmarks() == [(0, 1, 1, 0), (6, 2, 2, 1), (100, 4, 2, 4)]
  run
}

test "own merge 1: it frees a place, so the next new item doesn't cause a growth" {
  var run = three_landmarks()
  run.add([-7])
  before = copy run.cover
  expect run.merge(2, 1) == (2, 1, 2, 6)
  expect run.landmarks()[0] == (0, 1, 4, 7) and run.examples()[0] == (7, 3, 7)
  expect run.cover.landmark(2) is none and run.cover.landmark(4) == before.landmark(4)
  expect run.cover.radius == 8 and run.cover.witnesses == before.witnesses

  expect run.cover.add(200) == Receipt { number: 7, landmark: 7, outcome: :kept }
  expect run.cover.radius == 8
}

test "own merge 2: the first item departs for a newer heir" {
  var run = three_landmarks()
  expect run.merge(1, 2) == (1, 2, 1, 6)
  expect run.landmarks() == [(6, 2, 3, 6), (100, 4, 2, 4)] and run.examples()[0] == (0, 1, 6)

  receipt = run.cover.add(0)
  expect receipt.number == 6 and receipt.landmark == 2 and run.examples()[0] == (0, 1, 6)
}

test "own merge 3: a later growth follows the same rules" {
  var run = three_landmarks()
  _ = run.merge(1, 2)
  run.add([0, -3, 200])
  expect run.receipts[6] == Receipt { number: 7, landmark: 7, outcome: :kept }
  expect run.receipts[7].number == 8 and run.radii[6..] == [8, 16]
  expect run.cover.witnesses?.items == [6, 100, -3, 200] and run.merges(8) == [(7, 2, 1, 9)]
  expect run.landmarks()[0] == (6, 2, 5, 9) and run.examples()[0] == (-3, 7, 9)
}

test "own merge 4: a number that no landmark has is refused, and so is one that's given twice" {
  var run = three_landmarks()
  before = copy run.cover
  expect run.merge(3, 1) fails :no_landmark(3)
  expect run.merge(2, 9) fails :no_landmark(9)
  expect run.merge(2, 2) fails :same_landmark(2)
  expect run.cover == before

  expect run.merge(2, 1) == (2, 1, 2, 6)
  expect run.merge(2, 1) fails :no_landmark(2)

  var empty = run_of(3, [])
  expect empty.merge(1, 2) fails :no_landmark(1)
}

test "own merge 5: the departing landmark is farther from the heir than its farthest example is" {
  var run = run_of(3, [0, 6, 5, 100, 104])
  expect run.merge(2, 1) == (2, 1, 2, 6)
  expect run.landmarks()[0] == (0, 1, 3, 7) and run.examples()[0] == (6, 2, 6)
}

test "own merge 6: two merges free two places" {
  var run = run_of(4, [0, 6, -5, 7, 100, 104])
  expect run.cover.radius == 8
  expect run.merge(2, 1) == (2, 1, 2, 6)
  expect run.merge(3, 1) == (3, 1, 1, 5)
  expect run.landmarks()[0] == (0, 1, 4, 7) and run.examples()[0] == (7, 4, 7)

  expect run.cover.add(50) == Receipt { number: 7, landmark: 7, outcome: :kept }
  expect run.cover.add(200) == Receipt { number: 8, landmark: 8, outcome: :kept }
  expect run.cover.radius == 8
  expect run.cover.landmarks.map(landmark => landmark.item) == [0, 100, 50, 200]
}
