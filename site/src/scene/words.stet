// All that's written on the picture: where it goes, and what's painted over what.
import page { Rect }
import ../rules/trip { Trip }
import ./camera { Camera }
import ./course { Course }
import ./happenings { Happening }
import ./layout { Layout, rect_at }
import ./painter { Painter }
import ./pills { Pill }
import ./sightline
import ./space { Pixel }
import ./sprites { Sprite }
import ./tags { Tag }

// `label` says how much road is clear.
pub data Words { speech: List<Pill>, label: Pill? = none, tags: List<Tag> = [] }

// The tags choose their places first, then the label, and then the speech. They all keep off the
// `covers`. `size_of` measures the pill for some words.
pub fn arrange(
  camera: Camera,
  course: Course,
  trip: Trip,
  vehicles: [Sprite],
  recent: [Happening],
  covers: [Rect],
  size_of: fn(Str) -> Pixel,
) -> Words {
  shown = tags.arrange(camera, vehicles, covers)
  var layout = Layout { size: camera.size, taken: covers + shown.map(tag => tag.rect()) }
  label = sightline.place_label(camera, course, trip.traffic, layout)
  if label is some(pill) { layout.taken.push(rect_at(pill.center, size_of(pill.text))) }
  speech = happenings.place_speech(camera, course, trip, recent, layout, size_of)
  Words { speech, label, tags: shown }
}

// The leaders go first, so that none of them crosses any words. Speech that has found no room goes
// under the label, and both go under the tags.
pub fn Words.draw(self, painter: Painter, trip: Trip) {
  claim if @label is some(label) { last Pill.draw(pill) returned _ and pill.text == label.text }

  for pill in @speech { pill.draw_leader(painter) }
  if @label is some(label) { label.draw_leader(painter) }
  for tag in @tags { tag.draw_leader(painter, trip) }

  for pill in @speech { pill.draw(painter) }
  if @label is some(label) { label.draw(painter) }
  for tag in @tags { tag.draw(painter, trip) }
}
