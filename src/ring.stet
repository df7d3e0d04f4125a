// An outline that's being changed. It only ever grows, and never crosses or touches itself.
import ./bounds_tree { BoundsTree }
import ./geometry { Bounds, Edge, Point }
import ./growth { Triangle }

// Each corner has a slot, which stays the same while others come and go. The slots are in the
// outline's order, and an edge is known by the slot of the corner that it starts at.
pub type Slot = Int

// Rounding may turn one corner into this many, so those that need rounding get slots to spare.
pub const max_split = 3

pub type Ring {
  corners: List<Corner?>,
  edge_tree: BoundsTree,
  pub readonly size: Int,
  pub readonly double_area: i128,
  pub readonly added: List<Triangle> = [],
}

data Corner { point: Point, previous: Slot, next: Slot }

// Replaces the corners between two others.
pub type Change {
  pub readonly start: Slot,
  pub readonly end: Slot,
  pub readonly points: List<Point>,
  pub readonly triangles: List<Triangle>,
  pub readonly cost: i128,  // twice the area that it adds
}

pub fn Ring.of(outline: [Point]) -> Ring {
  var slots = List<Slot>(), slot_count = 0
  for point in outline {
    slots.push(slot_count)
    slot_count += if point.is_whole() { 1 } else { max_split }
  }

  var corners: List<Corner?> = List.filled(slot_count, none)
  var bounds: List<Bounds?> = List.filled(slot_count, none)
  for i, edge in geometry.edges(outline) {
    previous = slots[(i - 1).floor_mod(slots.size)]
    corners[slots[i]] = Corner { point: edge.from, previous, next: slots[(i + 1) % slots.size] }
    bounds[slots[i]] = edge.bounds()
  }

  Ring {
    corners,
    edge_tree: BoundsTree.of(bounds),
    size: outline.size,
    double_area: geometry.double_area(outline),
  }
}

// Goes back to when the ring had grown by only `kept` triangles, and grows by others from there.
pub fn Ring.regrow(edit self, kept: Size, triangles: [Triangle], outline: [Point]) {
  var added = replace(edit @added, [])
  added.truncate(kept)
  added.extend(triangles)
  self = Ring { ..Ring.of(outline), added }
}

pub fn Ring.slot_count(self) -> Size { @corners.size }
pub fn Ring.has(self, slot: Slot) -> Bool { @corners[slot] is not none }
pub fn Ring.point(self, slot: Slot) -> Point { @corner(slot).point }
pub fn Ring.previous(self, slot: Slot) -> Slot { @corner(slot).previous }
pub fn Ring.next(self, slot: Slot) -> Slot { @corner(slot).next }
pub fn Ring.edge(self, slot: Slot) -> Edge { Edge { from: @point(slot), to: @point(@next(slot)) } }

fn Ring.corner(self, slot: Slot) -> Corner { @corners[slot] else panic("the slot has a corner") }

// Returns the slots that have corners.
pub fn Ring.slots(self) -> List<Slot> {
  var slots = List<Slot>()
  for slot in 0..@corners.size {
    if @has(slot) { slots.push(slot) }
  }

  slots
}

pub fn Ring.outline(self) -> List<Point> { @slots().map(slot => @point(slot)) }

// Returns the slots of the edges that the change takes away.
pub fn Ring.replaced_edges(self, change: Change) -> List<Slot> {
  var slots: List<Slot> = [change.start], slot = @next(change.start)
  while slot != change.end {
    slots.push(slot)
    slot = @next(slot)
  }

  slots
}

// Returns the change that puts the points in place of `count` corners, starting with `first`. It's
// none unless the points lie outward of those corners, and leave an outline.
pub fn Ring.change(self, first: Slot, count: Int, points: [Point]) -> Change? {
  if count >= @size or @size - count + points.size < 3 { return none }
  start = @previous(first)
  first_point = points.first() else @point(start)

  // The ground between the old edges and the new ones is cut into three fans. The old edges lead to
  // the first new point as far as the middle corner, and to the last one after it. The new edges
  // all lead to the middle corner.
  var triangles = List<Triangle>(), slot = start
  for _ in 0..(count + 1) / 2 {
    triangles.push(Triangle { a: @point(slot), b: first_point, c: @point(@next(slot)) })
    slot = @next(slot)
  }

  for i in 1..max(points.size, 1) {
    triangles.push(Triangle { a: points[i - 1], b: points[i], c: @point(slot) })
  }

  last_point = points.last() else first_point
  for _ in 0..count / 2 + 1 {
    triangles.push(Triangle { a: @point(slot), b: last_point, c: @point(@next(slot)) })
    slot = @next(slot)
  }

  if triangles.any(triangle => triangle.double_area() < 0) { return none }
  triangles.retain(triangle => triangle.a != triangle.b)
  cost = triangles.sum(triangle => triangle.double_area())
  change = Change { start, end: slot, points, triangles, cost }
  if is_tangled(@new_edges(change)) { none } else { change }
}

// Returns the change that drops the corner, if that's a notch, and otherwise no changes.
pub fn Ring.fillings(self, slot: Slot) -> List<Change> {
  if @change(slot, 1, []) is some(change) { [change] } else { [] }
}

fn Ring.new_edges(self, change: Change) -> List<Edge> {
  List.filled_by(change.points.size + 1, i => Edge {
    from: change.points.get(i - 1) else @point(change.start),
    to: change.points.get(i) else @point(change.end),
  })
}

fn is_tangled(path: [Edge]) -> Bool {
  any i in 0..path.size {
    path[i].from == path[i].to or path[..i].any(edge => edge.clashes(path[i]))
  }
}

// Returns an edge that would stay, and that the change would cross or touch.
pub fn Ring.find_clash(self, change: Change) -> Slot? {
  replaced = @replaced_edges(change)
  for edge in @new_edges(change) {
    clash =
      @edge_tree.find(edge.bounds(), slot => not replaced.has(slot) and edge.clashes(@edge(slot)))
    if clash is not none { return clash }
  }

  none
}

// The change has to be one that was made for the ring as it is now, and that has no clash.
pub fn Ring.apply(edit self, change: Change) {
  var freed = copy @replaced_edges(change)[1..]
  @size += change.points.size - freed.size
  for slot in freed {
    @corners[slot] = none
    @edge_tree.set(slot, none)
  }

  // Only the rounding of one corner adds more points than it frees, and that corner has spare
  // slots.
  while freed.size < change.points.size { freed.push(freed[0] + freed.size) }

  var last = change.start
  for i, point in change.points {
    if @has(freed[i]) { panic("a new corner's slot is free") }
    @corners[freed[i]] = Corner { point, previous: last, next: change.end }
    @join(last, freed[i])
    last = freed[i]
  }

  @join(last, change.end)
  @double_area += change.cost
  @added.extend(change.triangles)
}

fn Ring.join(edit self, from: Slot, to: Slot) {
  @corners[from] = Corner { ..@corner(from), next: to }
  @corners[to] = Corner { ..@corner(to), previous: from }
  @edge_tree.set(from, @edge(from).bounds())
}
