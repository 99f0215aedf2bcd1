// The colors of the pills, as the tests expect to read them back from the canvas.
import test_tabs { TestColor }

pub const label_green = TestColor { r: 0x0b, g: 0x7a, b: 0x4d, a: 255 }
pub const angry_red = TestColor { r: 0xc9, g: 0x30, b: 0x2a, a: 255 }
pub const cream = TestColor { r: 0xff, g: 0xfa, b: 0xf0, a: 255 }
