// What each vehicle looks like.
import ../rules/vehicles { Kind }
import ./blocks { Part, block }
import ./space { Color, hex }

const cream = hex(0xfff6e0)
const white = hex(0xffffff)
const glass = hex(0x34506b)
const dark = hex(0x2c2c34)
const tail_light = hex(0xff3d30)
const pink = hex(0xff8fb4)
const skin = hex(0xe0a878)

const paints: List<Int> = [
  0xe8503a, 0xf2a52b, 0x2f7fd8, 0x4fae62, 0x9a63c9, 0xef7f3c, 0xd9417c, 0x6fb7e8, 0xb5cc3f,
]

pub fn paint(number: Int) -> Color { hex(paints[number % paints.size]) }

pub const van: List<Part> = [
  block((0.0, 5.0), (0.35, 1.5), 1.2, hex(0x22b3a4)),
  block((0.0, 5.0), (1.5, 2.55), 1.2, cream, rake: (0.4, 0.15, 0.1)),
  block((4.9, 4.95), (1.7, 2.3), 0.8, glass),
  :panel((0.5, 1.5), (1.65, 2.3), 1.17, glass),
  :panel((1.9, 4.5), (1.65, 2.3), 1.17, hex(0xf28b3b)),
  :panel((2.2, 2.95), (1.65, 2.3), 1.17, glass),
  :panel((3.45, 4.2), (1.65, 2.3), 1.17, glass),
  block((0.3, 3.1), (2.55, 3.0), 0.55, hex(0xe2483a), rake: (0.7, 0.7, 0.35)),
  block((3.3, 4.6), (2.55, 3.05), 0.75, hex(0xa86b3c)),
  block((3.5, 4.4), (3.05, 3.4), 0.5, hex(0xf5c543)),
  :wheel(1.0, 0.52, 1.22),
  :wheel(3.9, 0.52, 1.22),
  :ball(5.0, 0.95, 0.95, 0.15, tail_light),
  :ball(5.1, 0.0, 1.0, 0.42, cream),
  :ball(5.0, -0.95, 0.95, 0.15, tail_light),
]

// A wedding party is several cars, and this gives one of them.
pub fn model(kind: Kind, color: Color) -> List<Part> {
  match kind {
    :motorcycle => motorcycle(color)
    :roadster => roadster(color)
    :car => car(color)
    :bus => bus(color)
    :milk_truck => milk_truck(color)
    :wedding => wedding_car(color)
  }
}

pub fn oncoming_car(color: Color) -> List<Part> { sedan(color) + lamps(0.0, 0.7, hex(0xfff7b8)) }

fn car(color: Color) -> List<Part> { sedan(color) + lamps(4.2, 0.75, tail_light) }

fn sedan(color: Color) -> List<Part> {
  [
    block((0.0, 4.2), (0.3, 1.1), 1.05, color, rake: (0.15, 0.05, 0.03)),
    block((1.0, 3.9), (1.1, 1.75), 0.98, glass, rake: (0.55, 0.4, 0.14)),
    block((1.5, 3.55), (1.75, 1.87), 0.86, color),
    :wheel(0.85, 0.44, 1.07),
    :wheel(3.3, 0.44, 1.07),
  ]
}

fn lamps(back: F64, spread: F64, color: Color) -> List<Part> {
  [:ball(back, spread, 0.85, 0.16, color), :ball(back, -spread, 0.85, 0.16, color)]
}

fn motorcycle(color: Color) -> List<Part> {
  [
    :wheel(0.45, 0.45, 0.12),
    :wheel(1.95, 0.45, 0.12),
    block((0.4, 2.2), (0.55, 1.05), 0.3, color, rake: (0.1, 0.1, 0.05)),
    block((0.5, 0.65), (1.25, 1.37), 0.6, dark),
    block((1.0, 1.75), (1.0, 1.9), 0.42, color * 0.6, rake: (-0.25, 0.35, 0.03)),
    :ball(0.95, 0.0, 2.15, 0.38, cream),
    block((1.8, 2.4), (1.05, 1.5), 0.38, color),
  ]
}

fn roadster(color: Color) -> List<Part> {
  body: List<Part> = [
    block((0.0, 4.2), (0.25, 1.0), 1.05, color, rake: (0.7, 0.1, 0.08)),
    block((1.55, 1.75), (1.0, 1.5), 0.9, hex(0xbfe4f5), rake: (0.3, -0.2, 0.05)),
    block((1.9, 3.1), (1.0, 1.03), 0.78, hex(0x6b4129)),
    :ball(2.4, 0.35, 1.4, 0.34, skin),
    block((3.8, 4.2), (1.2, 1.3), 1.05, cream),
    :wheel(0.9, 0.44, 1.07),
    :wheel(3.3, 0.44, 1.07),
  ]
  body + lamps(4.2, 0.75, tail_light)
}

fn bus(stripe: Color) -> List<Part> {
  var parts: List<Part> = [
    block((0.0, 9.0), (0.4, 2.9), 1.3, hex(0xffc82e)),
    block((0.0, 9.0), (2.9, 3.2), 1.3, cream, rake: (0.3, 0.3, 0.3)),
    block((8.98, 9.02), (1.8, 2.6), 1.0, glass),
    :panel((0.0, 9.0), (1.25, 1.5), 1.3, stripe),
    :wheel(1.6, 0.58, 1.32),
    :wheel(7.0, 0.58, 1.32),
  ]
  for i in 0..6 {
    parts.push(:panel((0.4 + F64(i) * 1.4, 1.55 + F64(i) * 1.4), (1.8, 2.6), 1.3, glass))
  }

  parts + lamps(9.0, 1.0, tail_light)
}

fn milk_truck(color: Color) -> List<Part> {
  body: List<Part> = [
    block((0.0, 2.1), (0.45, 2.6), 1.25, color, rake: (0.35, 0.0, 0.05)),
    :panel((0.55, 1.7), (1.6, 2.35), 1.23, glass),
    block((2.1, 8.0), (0.5, 1.0), 1.1, dark),
    block((2.4, 8.0), (1.0, 1.5), 0.85, white, rake: (0.0, 0.0, -0.45)),
    block((2.4, 8.0), (1.5, 2.6), 1.3, white * 1.12),
    block((2.4, 8.0), (2.6, 3.15), 1.3, white, rake: (0.1, 0.1, 0.6)),
    block((4.8, 5.6), (3.15, 3.35), 0.4, color),
    // The tank is spotted like a cow.
    :spot(3.3, 2.2, 1.3, 0.5, dark),
    :spot(3.8, 1.95, 1.3, 0.36, dark),
    :spot(5.4, 1.7, 1.3, 0.46, dark),
    :spot(6.7, 2.35, 1.3, 0.34, dark),
    :spot(7.15, 2.1, 1.3, 0.48, dark),
    :wheel(1.1, 0.56, 1.27),
    :wheel(5.7, 0.56, 1.27),
    :wheel(7.0, 0.56, 1.27),
  ]
  body + lamps(8.0, 0.9, tail_light)
}

fn wedding_car(balloon: Color) -> List<Part> {
  trimmings: List<Part> = [
    :panel((0.15, 4.15), (0.85, 1.05), 1.05, pink),
    block((1.5, 3.55), (1.87, 1.9), 0.22, pink),
    block((4.0, 4.06), (1.1, 3.0), 0.03, white),
    :ball(3.8, 0.45, 3.1, 0.42, balloon),
    :ball(4.1, 0.0, 3.6, 0.42, white),
    :ball(4.3, -0.4, 3.0, 0.45, pink),
  ]
  car(white * 1.05) + trimmings
}
