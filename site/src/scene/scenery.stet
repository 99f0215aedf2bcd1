// How each prop is drawn.
import browser
import math { tau }
import ./blocks { Part, block }
import ./camera { farthest }
import ./painter { Painter, shaded }
import ./props { Prop }
import ./space { Color, Point, hex, pixel, point, scatter, up }

// Beyond this many meters, small things are lost in the haze.
const detail_distance = 200.0

// The rest stop short of where the ground does, so that nothing floats in the sky.
const landmark_distance: F64 = farthest - 30.0

const wood = hex(0x8a5f3c)
const stone = hex(0xa6a4a2)
const white = hex(0xffffff)
const water = hex(0x55c3f5)
const lamplight = hex(0xffe08a)

const cow: List<Part> = [
  block((0.6, 0.85), (0.0, 0.7), 0.4, hex(0x4a3a30)),
  block((2.0, 2.25), (0.0, 0.7), 0.4, hex(0x4a3a30)),
  block((-0.1, 0.6), (0.5, 1.15), 0.3, wood),
  block((0.5, 2.4), (0.6, 1.5), 0.48, white),
  :spot(1.1, 1.15, 0.48, 0.32, wood),
  :spot(1.9, 0.95, 0.48, 0.28, wood),
]

const trough: List<Part> = [
  block((-0.4, 0.0), (0.0, 2.2), 0.25, wood),
  block((0.0, 3.0), (0.0, 0.9), 0.8, stone),
  block((0.2, 2.8), (0.9, 0.92), 0.6, water),
  block((0.5, 0.7), (0.9, 1.8), 0.1, water),
  block((0.0, 0.7), (1.8, 2.0), 0.12, wood),
]

const hut: List<Part> = [
  block((0.0, 10.0), (0.0, 2.0), 3.2, white),
  block((0.0, 10.0), (2.0, 5.0), 3.2, hex(0xa8683a)),
  :panel((4.3, 5.7), (0.0, 2.0), 3.2, hex(0x5a3820)),
  :panel((1.2, 2.8), (2.4, 3.7), 3.2, lamplight),
  :panel((4.2, 5.8), (2.4, 3.7), 3.2, lamplight),
  :panel((7.2, 8.8), (2.4, 3.7), 3.2, lamplight),
  block((-0.7, 10.7), (4.7, 7.6), 4.0, hex(0xd04a3a), rake: (1.0, 1.0, 3.95)),
  block((2.5, 3.4), (7.0, 8.6), 0.45, stone),
]

pub fn draw(painter: Painter, prop: Prop) {
  is_small = prop.shape is :flowers(_) | :cow(_) | :fence(_)
  limit = if is_small { detail_distance } else { landmark_distance }
  if painter.camera.depth(prop.place) > limit { return }

  match prop.shape {
    :tree(height, color) => draw_tree(painter, prop.place, height, color)
    :rock(size, seed) => draw_rock(painter, prop.place, size, seed)
    :flowers(color) => draw_flowers(painter, prop.place, color)
    :fence(to) => {
      painter.rod(prop.place, prop.place + up(1.1), 0.2, wood)
      painter.rod(prop.place + up(0.85), to + up(0.85), 0.14, wood * 1.2)
    }
    :bunting(to) => draw_bunting(painter, prop.place, to)
    :parking_sign => draw_parking_sign(painter, prop.place)
    :cow(pose) => blocks.draw(painter, pose, cow)
    :trough(pose) => blocks.draw(painter, pose, trough)
    :hut(pose) => blocks.draw(painter, pose, hut)
  }
}

// There are hundreds of trees, so each is just a flat outline with a shaded half.
fn draw_tree(painter: Painter, place: Point, height: F64, color: Color) {
  (foot, size) = (painter.camera.project(place), height * painter.camera.scale(place))
  trunk = [pixel(-0.035, 0.02), pixel(0.035, 0.02), pixel(0.03, -0.2), pixel(-0.03, -0.2)]
  painter.polygon(trunk.map(corner => foot + corner * size), painter.seen(wood * 0.7, place))

  edge = [
    pixel(0.0, -1.0), pixel(0.15, -0.68), pixel(0.08, -0.67), pixel(0.22, -0.41), pixel(0.13, -0.4),
    pixel(0.29, -0.15), pixel(0.0, -0.1),
  ]
  shady = edge.map(corner => foot + corner * size)
  sunny = edge.reversed().map(corner => foot + pixel(-corner.x, corner.y) * size)
  painter.polygon(shady + sunny, painter.seen(color, place))
  painter.polygon(shady, painter.seen(color * 0.76, place))
}

fn draw_rock(painter: Painter, place: Point, size: F64, seed: Int) {
  tip = place + point(0.4 * scatter(seed) - 0.2, 0.0, 1.0 + 0.5 * scatter(seed + 1)) * size
  base = List.filled_by(6, i => {
    angle = (F64(i) + 0.7 * scatter(seed + 2 + i)) * tau / 6.0
    place + point(angle.cos(), angle.sin(), 0.0) * size
  })

  shoulders =
    List.filled_by(6, i => place.mix(base[i], 0.62) + up(size * (0.6 + 0.35 * scatter(seed - i))))
  for i in 0..6 {
    next = (i + 1) % 6
    draw_rock_face(painter, [base[i], base[next], shoulders[next], shoulders[i]])
    draw_rock_face(painter, [shoulders[i], shoulders[next], tip])
  }
}

fn draw_rock_face(painter: Painter, corners: [Point]) {
  normal = (corners[1] - corners[0]).cross(corners[2] - corners[0])
  if normal.dot(painter.camera.eye - corners[0]) > 0.0 {
    painter.face(corners, shaded(stone, normal))
  }
}

fn draw_flowers(painter: Painter, place: Point, color: Color) {
  for offset in [point(0.0, 0.0, 0.3), point(1.1, 0.5, 0.3), point(-0.6, 0.9, 0.3)] {
    painter.ball(place + offset, 0.17, color)
  }
}

fn draw_parking_sign(painter: Painter, place: Point) {
  plate = place + up(3.4)
  painter.rod(place, plate, 0.18, stone)
  painter.ball(plate, 1.25, white)
  painter.ball(plate, 1.08, hex(0x2563c9))
  painter.write("P", painter.camera.project(plate), 1.6 * painter.camera.scale(plate), "white")
}

fn draw_bunting(painter: Painter, from: Point, to: Point) {
  for foot in [from, to] { painter.rod(foot, foot + up(7.2), 0.25, white) }
  painter.rod(from + up(7.0), to + up(7.0), 0.08, white)
  for flag in 0..8 {
    (a, b) = (from.mix(to, F64(flag) / 8.0), from.mix(to, F64(flag + 1) / 8.0))
    color = hex([0xe8503a, 0xffd84a, 0x22b3a4][flag % 3])
    painter.face([a + up(7.0), b + up(7.0), a.mix(b, 0.5) + up(5.7)], color)
  }
}
