// Puts the picture together. Nothing here changes a trip.
import browser
import ../rules/route { Route }
import ../rules/trip { Trip }
import ../rules/units { to_meters }
import ./camera { Camera }
import ./course { Course }
import ./figures
import ./painter { Light, Painter }
import ./road
import ./sky
import ./space { Pixel }
import ./terrain { Facet }

// The parts of the picture that are worked out once for a route.
pub type Scene { course: Course, facets: List<Facet> }

pub fn Scene.new(route: Route) -> Scene {
  course = Course(route)
  Scene { course, facets: terrain.build(course) }
}

pub fn Scene.draw(self, pen: CanvasRenderingContext2D, size: Pixel, trip: Trip) {
  van = to_meters(trip.traffic.van)
  light = Light(F64(trip.ticks) / F64(trip.route.daylight))
  painter = Painter { pen, camera: Camera(@course, van, size, 1.0), light }
  sky.draw(painter, van)
  terrain.draw(painter, @facets)
  road.draw(painter, @course, van)

  var vehicles = figures.all(@course, trip)
  vehicles.retain(figure => painter.camera.sees(figure.middle(), 8.0))
  vehicles.sort_with((a, b) => painter.camera.depth(a.middle()) > painter.camera.depth(b.middle()))
  for figure in vehicles { figure.draw(painter) }
}
