// The shapes of picture that the tests try, and what the page lays over each.
import page { Rect }
import ./space { Pixel, pixel }

pub const window_sizes: List<(Int, Int)> = [
  (1280, 800), (820, 1180), (390, 800), (390, 700), (320, 568), (800, 370), (667, 375), (568, 320),
]

// The picture in each of those windows.
pub const picture_sizes: List<Pixel> = [
  pixel(1280.0, 635.0), pixel(820.0, 931.0), pixel(390.0, 619.0), pixel(390.0, 518.0),
  pixel(320.0, 329.0), pixel(800.0, 250.0), pixel(667.0, 255.0), pixel(568.0, 200.0),
]

// On a tour, this says which pass it is. It's 20 pixels high, and 5 lower in a narrow window.
pub const tour_plate = Rect { x: 10.0, y: 51.0, width: 260.0, height: 25.0 }

// The top bar at its tallest, and the longest piece of advice.
pub fn covers_on(size: Pixel, is_tour: Bool = false) -> List<Rect> {
  (width, height) = if size.x > 760.0 and size.y > 400.0 { (600.0, 36.0) } else { (245.0, 62.0) }
  var covers: List<Rect> = [
    Rect { x: 10.0, y: 10.0, width: size.x - 20.0, height: 44.0 },
    Rect { x: size.x - 10.0 - width, y: size.y - 10.0 - height, width, height },
  ]
  if is_tour { covers.push(tour_plate) }
  covers
}

pub fn is_in_picture(spot: Pixel, size: Pixel) -> Bool {
  0.0 <= spot.x <= size.x and 0.0 <= spot.y <= size.y
}

pub fn is_in_sight(rect: Rect, size: Pixel, is_tour: Bool) -> Bool {
  is_in_picture(pixel(rect.x, rect.y), size)
    and is_in_picture(pixel(rect.x + rect.width, rect.y + rect.height), size)
    and not covers_on(size, is_tour: is_tour).any(cover => cover.overlaps(rect))
}
