// The three things that `Cover.add` may do with an item that it has accepted.

part of landmarks

fn Cover.count_under(edit self, nearest: Nearest, item: Item) -> Receipt {
  require nearest.index < @landmarks.size
  proved require nearest.distance == @distance(item, @landmarks[nearest.index].item)
  proved require nearest.distance <= @radius

  add_to_count(edit @seen, 1)
  edit home = @landmarks[nearest.index]
  home.count_item(item, @seen, nearest.distance)
  Receipt { number: @seen, landmark: home.number, outcome: :covered(nearest) }
}

fn Cover.keep(edit self, item: Item, number: Int) -> Receipt {
  proved require @landmarks.size < @limit, number == @seen + 1
  proved require @distance(item, item) == 0, not covers(@landmarks, @radius, item, @distance)

  @seen = number
  @landmarks.push(lone_landmark(item, number))
  Receipt { number, landmark: number, outcome: :kept }
}

fn Cover.grow_for(edit self, item: Item, number: Int, nearest: Nearest) -> Receipt {
  require @radius < nearest.distance <= max_distance
  proved require @landmarks.size == @limit, number == @seen + 1
  proved require @distance(item, item) == 0, is_nearest(nearest, @landmarks, item, @distance)

  @seen = number
  crowd = @landmarks + [lone_landmark(item, number)]
  gap = smallest_gap(@landmarks, nearest.distance, @distance)
  largest_reach = crowd.map(landmark => landmark.reach).max() else never
  radius = grown_radius(@radius, gap, largest_reach)

  // Merging within the gap makes room, and merging within half the radius keeps the survivors far
  // enough apart to justify the next growth. Merging any more would throw examples away.
  (survivors, merges) = merged(crowd, max(gap, radius / 2), @distance)
  @landmarks = survivors
  @radius = radius
  @witnesses = Witnesses { items: crowd.map(landmark => landmark.item), gap }

  // The new item is the last in the crowd, so if it departed, its merge is the last.
  home = if merges.last() is some(last) and last.departing == number { last.heir } else { number }
  Receipt { number, landmark: home, outcome: :grew(merges) }
}
