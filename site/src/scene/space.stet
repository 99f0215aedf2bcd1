// The geometry and the colors that the scene is made of.
import shading
import vectors

// A place on the mountain, in meters. The road runs roughly along x, y is to its left and z is up.
pub type Point = vectors.Vec3<F64>
pub type Pixel = vectors.Vec2<F64>

pub fn point(x: F64, y: F64, z: F64) -> Point { vectors.vec3(x, y, z) }
pub fn pixel(x: F64, y: F64) -> Pixel { vectors.vec2(x, y) }
pub fn up(height: F64) -> Point { point(0.0, 0.0, height) }

// Each part is from 0 to 255.
pub data Color { red: F64, green: F64, blue: F64 }
pub Color is vector

pub fn hex(code: Int) -> Color {
  Color { red: F64(code >> 16), green: F64((code >> 8) & 255), blue: F64(code & 255) }
}

pub fn Color.mix(self, other: Color, share: F64) -> Color { self + (other - self) * share }

pub fn Color.lit_by(self, light: Color) -> Color {
  Color { red: @red * light.red, green: @green * light.green, blue: @blue * light.blue } / 255.0
}

// A frame sets over a thousand colors, so their digits come from a table.
pub fn Color.css(self) -> Text { "#{digits(@red)}{digits(@green)}{digits(@blue)}" }

const hex_pairs: List<Text> = List.filled_by(256, level => level.hex(2))

fn digits(level: F64) -> Str { hex_pairs[level.to_int_clamped(0, 255)] }

pub fn Color.faded_css(self, opacity: F64) -> Text { "{@css()}{digits(opacity * 255.0)}" }

// Eases from 0 to 1 as `x` goes from `from` to `to`.
pub fn ease(from: F64, to: F64, x: F64) -> F64 {
  share = ((x - from) / (to - from)).clamp(0.0, 1.0)
  share * share * (3.0 - 2.0 * share)
}

// A number from 0 to 1 that looks random, and is always the same for the same seed.
pub fn scatter(seed: Int) -> F64 { F64(shading.random(seed)) }

// Smooth noise from 0 to 1, whose bumps are about 1 apart.
pub fn noise(x: F64, y: F64) -> F64 { F64(shading.noise(shading.vec2(F32(x), F32(y)))) }
