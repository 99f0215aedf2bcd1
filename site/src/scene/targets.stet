// Finds the driver that a click on the picture means.
import ./blocks
import ./camera { Camera }
import ./space { Pixel }
import ./sprites { Sprite }
import ./tags { Tag }

// A click that's on nobody means the nearest driver, if it misses by no more than this many pixels.
const near_miss = 20.0

// A convex part of the picture in which a click means this driver.
pub data Target { number: Int, outline: List<Pixel> }

// What's painted on top comes first: the tags, and then the vehicles from near to far.
pub fn find_targets(camera: Camera, vehicles: [Sprite], tags: [Tag]) -> List<Target> {
  var found = tags.map(tag => Target { number: tag.number, outline: tag.corners() })
  var showing = vehicles.filter(sprite => camera.sees(sprite.middle(), sprite.length))
  showing.sort_with((a, b) => camera.depth(a.sorting_point()) < camera.depth(b.sorting_point()))
  for sprite in showing {
    number = sprite.number else continue
    for outline in take blocks.outlines(camera, sprite.pose, sprite.parts) {
      found.push(Target { number, outline })
    }
  }

  found
}

pub fn driver_at(targets: [Target], spot: Pixel) -> Int? {
  var nearest: Int? = none, least = near_miss
  for target in targets {
    distance = distance_outside(target.outline, spot)
    if distance < least { (nearest, least) = (some(target.number), distance) }
  }

  nearest
}

// It's 0 for a spot that's inside the outline, which is then on the same side of every edge.
fn distance_outside(outline: [Pixel], spot: Pixel) -> F64 {
  var least = (spot - outline[0]).length(), turns = 0.0
  for i, corner in outline {
    (edge, offset) = (outline[(i + 1) % outline.size] - corner, spot - corner)
    along = offset.dot(edge.normalize_or_zero()).clamp(0.0, edge.length())
    least = min(least, (offset - edge.normalize_or_zero() * along).length())
    turns += edge.cross(offset).sign()
  }

  if turns.abs() == F64(outline.size) { 0.0 } else { least }
}
