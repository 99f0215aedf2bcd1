// Puts the picture together. Nothing here changes a trip.
import browser
import page { Rect }
import ../rules/route { Route }
import ../rules/trip { Trip }
import ../rules/units { meter, to_meters, to_seconds }
import ./camera { Camera }
import ./course { Course }
import ./fumes
import ./happenings { Happening }
import ./layout { Layout, rect_at }
import ./painter { Light, Painter }
import ./pills { Pill, draw_leader, draw_pill, pill_size }
import ./props { Prop }
import ./road
import ./scenery
import ./sightline
import ./sky
import ./space { Pixel }
import ./sprites { Sprite }
import ./tags { Tag }
import ./targets { Target, find_targets }
import ./terrain { Facet }

// The parts of the picture that are worked out once for a route.
pub type Scene { course: Course, facets: List<Facet>, props: List<Prop> }

// How the player is looking at the scene. `covers` is what the page lays over the picture, and
// `pointed_out` is the driver whose need is outlined. A backdrop, which is behind the title or the
// guest book, has no tags or guides.
pub data Framing {
  size: Pixel,
  covers: List<Rect>,
  pull_back: F64,
  pointed_out: Int?,
  is_backdrop: Bool,
}

// Something that stands on the ground, by its position in its list.
type Standing = prop(Int) | sprite(Int)

pub fn Scene.new(route: Route) -> Scene {
  course = Course(route)
  facets = terrain.build(course)
  Scene { props: props.build(course, facets), course, facets }
}

// Returns where the drivers can be clicked.
pub fn Scene.draw(
  self,
  pen: CanvasRenderingContext2D,
  framing: Framing,
  trip: Trip,
  recent: [Happening],
) -> List<Target> {
  // The guides are drawn throughout a drive, and from the same traffic as the vehicles are.
  claim framing.is_backdrop or sightline.draw_clear_stretch called
  claim before sightline.draw_clear_stretch(_, _, shown) { shown == trip.traffic }
  claim before sightline.place_label(_, _, shown) { shown == trip.traffic }
  claim before sprites.oncoming(_, shown) { shown == trip.traffic }

  // The leaders go under all the words. Speech goes under the label, and both go under the tags.
  claim before draw_leader { draw_pill never called }
  claim before Pill.draw { tags.draw never called }
  claim if not framing.is_backdrop and trip.traffic.clear_road() >= meter {
    last Pill.draw(pill) returned _ and pill.text == "{trip.traffic.clear_road() / meter} m clear"
  }

  van = to_meters(trip.traffic.van)
  var camera = Camera(@course, van, framing.size, framing.pull_back)
  if framing.is_backdrop { camera.make_room_for_panel() }
  painter = Painter { pen, camera, light: Light(F64(trip.ticks) / F64(trip.route.daylight)) }
  vehicles = sprites.all(@course, trip)
    + recent.flat_map(happening => happenings.sprites_for(@course, trip, happening))

  sky.draw(painter, van)
  terrain.draw(painter, @facets)
  road.draw(painter, @course, van)
  if not framing.is_backdrop { sightline.draw_clear_stretch(painter, @course, trip.traffic) }
  @draw_from_far_to_near(painter, vehicles)
  if not framing.is_backdrop { sightline.draw_clouds(painter, @course, trip.traffic) }
  fumes.draw(painter, sprites.van(@course, trip).pose, trip)

  if trip.route.landscape == :glacier { sky.draw_snow(painter, to_seconds(trip.ticks), van) }

  if not framing.is_backdrop { @draw_guides(painter, trip, framing.pointed_out) }

  shown = if framing.is_backdrop {
    List<Tag>()
  } else {
    tags.arrange(camera, vehicles, framing.covers)
  }

  pills = @place_pills(camera, framing, trip, recent, shown, text => pill_size(painter, text))
  tags.draw_all(painter, trip, pills, shown)
  if framing.is_backdrop { [] } else { find_targets(camera, vehicles, shown) }
}

// The label chooses its place before any speech does. It's last in the list, and so is painted on
// top of any that has found no room.
fn Scene.place_pills(
  self,
  camera: Camera,
  framing: Framing,
  trip: Trip,
  recent: [Happening],
  shown: [Tag],
  size_of: fn(Str) -> Pixel,
) -> List<Pill> {
  var layout = Layout { size: framing.size, taken: framing.covers + shown.map(tag => tag.rect()) }
  label = if framing.is_backdrop {
    none
  } else {
    sightline.place_label(camera, @course, trip.traffic, layout)
  }

  if label is some(pill) { layout.taken.push(rect_at(pill.center, size_of(pill.text))) }
  var pills = recent.filter_map(
    happening => happenings.place_speech(camera, @course, trip, happening, layout, size_of)
  )
  if label is some(pill) { pills.push(pill) }
  pills
}

fn Scene.draw_guides(self, painter: Painter, trip: Trip, pointed_out: Int?) {
  if trip.engine.is_heater_on { fumes.draw_condensation(painter) }
  if pointed_out is some(number) { sightline.draw_need(painter, @course, trip.traffic, number) }
}

fn Scene.draw_from_far_to_near(self, painter: Painter, vehicles: [Sprite]) {
  camera = painter.camera
  var showing = List<(F64, Standing)>()
  for i, prop in @props {
    if camera.sees(prop.place, 12.0) { showing.push((camera.depth(prop.place), :prop(i))) }
  }

  for i, sprite in vehicles {
    if camera.sees(sprite.middle(), 8.0) {
      showing.push((camera.depth(sprite.sorting_point()), :sprite(i)))
    }
  }

  showing.sort_with((a, b) => a.0 > b.0)
  for (_, standing) in showing {
    match standing {
      :prop(i) => scenery.draw(painter, @props[i])
      :sprite(i) => vehicles[i].draw(painter)
    }
  }
}
