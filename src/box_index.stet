// Finds whether any of many boxes is near a point, without measuring each one.
import ./geometry { Mm, Point, Rect, bounds }

pub type BoxIndex { groups: List<Group> }

// Boxes that are passed over together, if the box around them is too far away.
type Group { around: Rect, boxes: List<Rect> }
  claim every box in @boxes { @around.contains(box) }

pub spec fn BoxIndex.has(self, box: Rect) -> Bool {
  any group in @groups { group.boxes.has(box) }
}

pub fn BoxIndex.new(boxes: [Rect]) -> BoxIndex {
  claim every box: Rect { result.has(box) == boxes.has(box) }

  // Sorting puts neighbors in one group, so that its box is small and is often passed over. A
  // search measures every group, and each box of the near ones, so a square root keeps both counts
  // low.
  in_order = boxes.sorted_by(box => (box.left, box.top))
  chunks = in_order.chunks(boxes.size.isqrt() + 1).list()
  prove every box in in_order { boxes.has(box) }
  prove every box in in_order {
    any chunk in chunks { chunk.has(box) }
  }

  BoxIndex { groups: chunks.map(chunk => Group { around: bounds(chunk), boxes: chunk }) }
}

pub fn BoxIndex.has_nearer(self, point: Point, distance: Mm) -> Bool {
  claim result == any box: Rect { @has(box) and box.distance_to(point) < distance }

  @groups.any(group => {
    group.around.distance_to(point) < distance
      and group.boxes.any(box => box.distance_to(point) < distance)
  })
}
