// Finds room in the picture for things that have to be read. Everything here is in pixels.
import page { Rect }
import ./space { Pixel, pixel }

// What's been moved aside is left this far from what was in its way.
const spacing = 1.0

// `taken` has the parts of the picture that have to be kept clear.
pub data Layout { size: Pixel, taken: List<Rect> }

pub fn rect_at(center: Pixel, size: Pixel) -> Rect {
  Rect { x: center.x - size.x / 2.0, y: center.y - size.y / 2.0, width: size.x, height: size.y }
}

pub fn rect_around(spots: [Pixel]) -> Rect {
  var least = spots[0], most = spots[0]
  for spot in spots { (least, most) = (least.min(spot), most.max(spot)) }
  rect_at((least + most) / 2.0, most - least)
}

pub fn Layout.avoiding(self, rects: [Rect]) -> Layout { Layout { ..self, taken: @taken + rects } }

// Whether something of this size would be wholly in the picture there, and on nothing else.
pub fn Layout.has_room(self, center: Pixel, size: Pixel) -> Bool {
  rect = rect_at(center, size)
  0.0 <= rect.x <= @size.x - size.x
    and 0.0 <= rect.y <= @size.y - size.y
    and not @taken.any(other => other.overlaps(rect))
}

// The center nearest to `wanted` at which there's room. Along each axis, that's either where it
// was wanted or up against an edge, so only those places are tried.
pub fn Layout.nearest_room(self, wanted: Pixel, size: Pixel) -> Pixel? {
  if @has_room(wanted, size) { return wanted }

  reach = size / 2.0 + pixel(spacing, spacing)
  columns = [wanted.x, reach.x, @size.x - reach.x]
    + @taken.flat_map(rect => [rect.x - reach.x, rect.x + rect.width + reach.x])
  rows = [wanted.y, reach.y, @size.y - reach.y]
    + @taken.flat_map(rect => [rect.y - reach.y, rect.y + rect.height + reach.y])
  var nearest: Pixel? = none, least = F64.infinity()
  for x in columns {
    for y in rows {
      distance = (pixel(x, y) - wanted).length()
      if distance < least and @has_room(pixel(x, y), size) {
        (nearest, least) = (some(pixel(x, y)), distance)
      }
    }
  }

  nearest
}
