// Puts the picture together. Nothing here changes a trip.
import browser
import page { Rect }
import ../rules/route { Route }
import ../rules/trip { Trip }
import ../rules/units { meter, to_meters, to_seconds }
import ./camera { Camera }
import ./course { Course }
import ./fumes
import ./happenings { Happening }
import ./layout { Layout }
import ./painter { Light, Painter }
import ./pills { Pill, draw_leader, draw_pill, pill_size }
import ./props { Prop }
import ./road
import ./scenery
import ./sightline
import ./sky
import ./space { Pixel }
import ./sprites { Sprite }
import ./tags { Tag }
import ./targets { Target, find_targets }
import ./terrain { Facet }
import ./words { Words }

// The parts of the picture that are worked out once for a route.
pub type Scene { course: Course, facets: List<Facet>, props: List<Prop> }

// How the player is looking at the scene. `covers` is what the page lays over the picture, and
// `pointed_out` is the driver whose need is outlined. A backdrop is behind the title or the guest
// book.
pub data Framing {
  size: Pixel,
  covers: List<Rect>,
  pull_back: F64,
  pointed_out: Int?,
  is_backdrop: Bool,
}

// Something that stands on the ground, by its position in its list.
type Standing = prop(Int) | sprite(Int)

pub fn Scene.new(route: Route) -> Scene {
  course = Course(route)
  facets = terrain.build(course)
  Scene { props: props.build(course, facets), course, facets }
}

// Returns where the drivers can be clicked.
pub fn Scene.draw(
  self,
  pen: CanvasRenderingContext2D,
  framing: Framing,
  trip: Trip,
  recent: [Happening],
) -> List<Target> {
  // The green is drawn throughout a drive. It and its label go by the same traffic as the vehicles.
  claim framing.is_backdrop or sightline.draw_clear_stretch called
  claim before sightline.draw_clear_stretch(_, _, shown) { shown == trip.traffic }
  claim before sightline.place_label(_, _, shown) { shown == trip.traffic }
  claim before sprites.oncoming(_, shown) { shown == trip.traffic }

  // The leaders go under all the words. Speech goes under the label, and both go under the tags.
  claim before draw_leader { draw_pill never called }
  claim before Pill.draw { Tag.draw never called }
  claim if not framing.is_backdrop and trip.traffic.clear_road() >= meter {
    last Pill.draw(pill) returned _ and pill.text == "{trip.traffic.clear_road() / meter} m clear"
  }

  var camera = Camera(@course, to_meters(trip.traffic.van), framing.size, framing.pull_back)
  light = Light(F64(trip.ticks) / F64(trip.route.daylight))
  vehicles = sprites.all(@course, trip)
    + recent.flat_map(happening => happenings.sprites_for(@course, trip, happening))

  if framing.is_backdrop {
    camera.make_room_for_panel()
    @draw_backdrop(Painter { pen, camera, light }, framing, trip, vehicles, recent)
    []
  } else {
    @draw_drive(Painter { pen, camera, light }, framing, trip, vehicles, recent)
  }
}

// It has nothing to play by, and its only words are what drivers say.
fn Scene.draw_backdrop(
  self,
  painter: Painter,
  framing: Framing,
  trip: Trip,
  vehicles: [Sprite],
  recent: [Happening],
) {
  @draw_landscape(painter, trip)
  @draw_from_far_to_near(painter, vehicles)
  @draw_fumes_and_snow(painter, trip)

  layout = Layout { size: framing.size, taken: framing.covers }
  speech = happenings.place_speech(
    painter.camera,
    @course,
    trip,
    recent,
    layout,
    text => pill_size(painter, text),
  )
  Words { speech }.draw(painter, trip)
}

// Returns where the drivers can be clicked.
fn Scene.draw_drive(
  self,
  painter: Painter,
  framing: Framing,
  trip: Trip,
  vehicles: [Sprite],
  recent: [Happening],
) -> List<Target> {
  @draw_landscape(painter, trip)
  sightline.draw_clear_stretch(painter, @course, trip.traffic)
  @draw_from_far_to_near(painter, vehicles)
  sightline.draw_clouds(painter, @course, trip.traffic)
  @draw_fumes_and_snow(painter, trip)
  if trip.engine.is_heater_on { fumes.draw_condensation(painter) }
  if framing.pointed_out is some(number) {
    sightline.draw_need(painter, @course, trip.traffic, number)
  }

  camera = painter.camera
  shown = words.arrange(
    camera,
    @course,
    trip,
    vehicles,
    recent,
    framing.covers,
    text => pill_size(painter, text),
  )
  shown.draw(painter, trip)
  find_targets(camera, vehicles, shown.tags)
}

fn Scene.draw_landscape(self, painter: Painter, trip: Trip) {
  van = to_meters(trip.traffic.van)
  sky.draw(painter, van)
  terrain.draw(painter, @facets)
  road.draw(painter, @course, van)
}

fn Scene.draw_fumes_and_snow(self, painter: Painter, trip: Trip) {
  fumes.draw(painter, sprites.van(@course, trip).pose, trip)
  if trip.route.landscape == :glacier {
    sky.draw_snow(painter, to_seconds(trip.ticks), to_meters(trip.traffic.van))
  }
}

fn Scene.draw_from_far_to_near(self, painter: Painter, vehicles: [Sprite]) {
  camera = painter.camera
  var showing = List<(F64, Standing)>()
  for i, prop in @props {
    if camera.sees(prop.place, 12.0) { showing.push((camera.depth(prop.place), :prop(i))) }
  }

  for i, sprite in vehicles {
    if camera.sees(sprite.middle(), 8.0) {
      showing.push((camera.depth(sprite.sorting_point()), :sprite(i)))
    }
  }

  showing.sort_with((a, b) => a.0 > b.0)
  for (_, standing) in showing {
    match standing {
      :prop(i) => scenery.draw(painter, @props[i])
      :sprite(i) => vehicles[i].draw(painter)
    }
  }
}
