// Toy models, made of tapered blocks. A model's measurements are in meters, back from its nose.
import browser
import math { tau }
import ./camera { Camera }
import ./course { Pose }
import ./painter { Painter, shaded }
import ./space { Color, Pixel, Point, hex, pixel }

// `rake` is how far its top is set in from its base: at the front, at the back and at the sides.
pub data Block {
  span: (F64, F64),
  heights: (F64, F64),
  half_width: F64,
  color: Color,
  rake: (F64, F64, F64),
}

pub fn block(
  span: (F64, F64),
  heights: (F64, F64),
  half_width: F64,
  color: Color,
  rake: (F64, F64, F64) = (0.0, 0.0, 0.0),
) -> Part {
  :block(Block { span, heights, half_width, color, rake })
}

// Parts are painted in the order that they're listed. The camera is always above and downhill, so
// list them from the front to the back, and from the bottom up.
pub type Part =
  | block(Block)
  // A flat patch on the side that faces the camera, such as a window.
  | panel(span: (F64, F64), heights: (F64, F64), half_width: F64, color: Color)
  | spot(back: F64, height: F64, half_width: F64, radius: F64, color: Color)
  | wheel(back: F64, radius: F64, half_width: F64)
  | ball(back: F64, left: F64, height: F64, radius: F64, color: Color)

pub fn draw(painter: Painter, pose: Pose, parts: [Part]) {
  near_side = (painter.camera.eye - pose.origin).dot(pose.left).sign()
  for part in parts {
    match part {
      :block(solid) => for face in faces_in_view(painter.camera, pose, solid) {
        painter.face(face.corners, face.color)
      }
      :panel((front, back), (bottom, top), half_width, color) => {
        corners = [(front, bottom), (back, bottom), (back, top), (front, top)]
        painter.face(
          corners.map(((along, height)) => pose.at(-along, half_width * near_side, height)),
          color,
        )
      }
      :spot(back, height, half_width, radius, color) => {
        center = pose.at(-back, half_width * near_side, height)
        painter.face(ring(Pose { ..pose, origin: center }, radius), color)
      }
      :wheel(back, radius, half_width) => {
        hub = pose.at(-back, half_width * near_side, radius)
        painter.face(ring(Pose { ..pose, origin: hub }, radius), hex(0x24242b))
        painter.face(ring(Pose { ..pose, origin: hub }, radius * 0.45), hex(0xe4e1d8))
      }
      :ball(back, left, height, radius, color) =>
        painter.ball(pose.at(-back, left, height), radius, color)
    }
  }
}

pub fn draw_shadow(painter: Painter, pose: Pose, length: F64, half_width: F64) {
  corners = rectangle(pose, -0.5, length, half_width + 0.25, 0.0)
  painter.trace(corners.map(corner => painter.camera.project(corner)))
  painter.pen.fill_style = "rgb(20 20 50 / 0.25)"
  painter.pen.fill()
}

// The convex shapes that a model covers in the picture. Its flat parts lie on its blocks.
pub fn outlines(camera: Camera, pose: Pose, parts: [Part]) -> List<List<Pixel>> {
  var shapes = List<List<Pixel>>()
  for part in parts {
    match part {
      :block(solid) => for face in faces_in_view(camera, pose, solid) {
        shapes.push(face.corners.map(corner => camera.project(corner)))
      }
      :ball(back, left, height, radius, _) => {
        center = pose.at(-back, left, height)
        shapes.push(circle(camera.project(center), radius * camera.scale(center)))
      }
      :panel(_, _, _, _) | :spot(_, _, _, _, _) | :wheel(_, _, _) => continue
    }
  }

  shapes
}

fn circle(center: Pixel, radius: F64) -> List<Pixel> {
  List.filled_by(8, i => {
    angle = F64(i) * tau / 8.0
    center + pixel(angle.cos(), angle.sin()) * radius
  })
}

type Face { corners: [Point; 4], color: Color }

fn faces_in_view(camera: Camera, pose: Pose, solid: Block) -> List<Face> {
  ((front, back), (front_rake, back_rake, side_rake)) = (solid.span, solid.rake)
  base = rectangle(pose, front, back, solid.half_width, solid.heights.0)
  top = rectangle(
    pose,
    front + front_rake,
    back - back_rake,
    solid.half_width - side_rake,
    solid.heights.1,
  )
  var faces = List<Face>()
  for i in 0..4 {
    next = (i + 1) % 4
    normal = (base[next] - base[i]).cross(top[i] - base[i])
    if normal.dot(camera.eye - base[i]) > 0.0 {
      corners = [base[i], base[next], top[next], top[i]]
      faces.push(Face { corners, color: shaded(solid.color, normal) })
    }
  }

  faces.push(Face { corners: top, color: solid.color })
  faces
}

// The corners go counterclockwise, as seen from above.
fn rectangle(pose: Pose, front: F64, back: F64, half_width: F64, height: F64) -> [Point; 4] {
  [
    pose.at(-front, -half_width, height),
    pose.at(-front, half_width, height),
    pose.at(-back, half_width, height),
    pose.at(-back, -half_width, height),
  ]
}

fn ring(hub: Pose, radius: F64) -> List<Point> {
  List.filled_by(10, i => {
    angle = F64(i) * tau / 10.0
    hub.at(angle.cos() * radius, 0.0, angle.sin() * radius)
  })
}
