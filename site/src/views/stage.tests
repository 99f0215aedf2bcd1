// These check the picture itself. Ten seconds into Cowbell Saddle the van is 32.8 m up the road, a
// motorcycle is 7 m behind that, and the road is clear up to 93 m.
import page { Rect }
import test_tabs { BoundingBox, BrowserTab, TestColor, css, open_blank_tab, wait }
import ../playing { names_in_line, needs, reading, set_off }
import ../rules/route { Classic, Route, cowbell_saddle, larch_gap }
import ../rules/status { status_of }
import ../rules/trip { Trip, run, run_ticks }
import ../rules/units { second, to_meters }
import ../scene/camera { Camera }
import ../scene/course { Course, lane }
import ../scene/road { half_width }
import ../scene/space { up }
import ../scene/sprites
import ../scene/tags { Tag }
import ./digits { read_figure }
import ./inks { cream, label_green }

with test_tabs

const clear_green = TestColor { r: 0x4e, g: 0xe8, b: 0xa0, a: 255 }
const outline_orange = TestColor { r: 0xf2, g: 0x66, b: 0x1b, a: 255 }

// What a tab shows while the van is `van` meters up the road.
data Picture {
  tab: BrowserTab,
  route: Route = cowbell_saddle,
  van: F64 = 32.8,
  is_backdrop: Bool = false,
}

fn Picture.camera(self) -> Camera {
  box = @tab.bounding_box(css("canvas"))
  var camera = Camera(Course(@route), @van, pixel(box.width.round(), box.height.round()), 1.0)
  if @is_backdrop { camera.make_room_for_panel() }
  camera
}

fn Picture.spot(self, at: F64, left: F64, height: F64) -> Pixel {
  @camera().project(Course(@route).place(at, left: left) + up(height))
}

fn Picture.color_in_other_lane(self, at: F64, height: F64) -> TestColor {
  spot = @spot(at, lane, height)
  @tab.color_at(css("canvas"), spot.x, spot.y)
}

fn Picture.tags(self, trip: Trip) -> List<Tag> {
  covers = @tab.bounding_boxes(css(".top-bar, .advice span"))
    .map(box => Rect { x: box.x, y: box.y, width: box.width, height: box.height })
  tags.arrange(@camera(), sprites.all(Course(@route), trip), covers)
}

// Those of these distances up the road at which it's painted as clear.
fn Picture.green_among(self, distances: [F64]) -> List<F64> {
  distances.filter(at => @color_in_other_lane(at, 0.0) == clear_green)
}

// A car's paint is chosen at random, but it's always more vivid than any road.
fn Picture.has_car(self, at: F64) -> Bool {
  color = @color_in_other_lane(at, 0.6)
  levels = [color.r, color.g, color.b].sorted()
  levels[2] - levels[0] > 60 and color != clear_green
}

fn Picture.has_cloud(self, at: F64) -> Bool {
  color = @color_in_other_lane(at, 0.6)
  [color.r, color.g, color.b].all(level => level > 180)
}

test "the green stretch runs from the van to the end of the clear road, and no further" {
  set_time_limit(120s)
  tab = set_off()
  wait(10s)
  expect Picture { tab }.green_among([25.0, 38.0, 68.0, 90.0, 96.0]) == [38.0, 68.0, 90.0]
}

// Larch Gap bends at 80 m and 120 m, and its first oncoming car comes at the same time on any trip.
test "the green stretch and its figure give way to an oncoming car, and come back behind it" {
  set_time_limit(120s)
  tab = set_off(pass: :larch)

  // The car is at 117 m, and hidden.
  wait(18s)
  hidden = Picture { tab, route: larch_gap, van: 65.8 }
  expect hidden.green_among([72.0, 77.0, 80.0, 95.0]) == [72.0, 77.0]
  expect hidden.has_cloud(117.2) and reading(tab, ".clear-road strong") == "12 m"

  // It's at 100 m, and the road can be seen for 20 m beyond that.
  wait(2s)
  in_view = Picture { tab, route: larch_gap, van: 74.2 }
  expect in_view.green_among([82.0, 97.0, 99.5, 114.0, 117.0]) == [82.0, 97.0]
  expect in_view.has_car(100.4) and not in_view.has_car(114.0) and not in_view.has_cloud(114.0)
  expect reading(tab, ".clear-road strong") == "24 m"

  // It's level with the van's nose.
  wait(2s)
  level = Picture { tab, route: larch_gap, van: 82.5 }
  expect level.green_among([95.0, 105.0, 116.0]).is_empty()
  expect reading(tab, ".clear-road strong") == "0 m"

  wait(1s)
  gone_by = Picture { tab, route: larch_gap, van: 86.5 }
  expect gone_by.green_among([95.0, 105.0, 115.0, 120.0]) == [95.0, 105.0, 115.0]
  expect reading(tab, ".clear-road strong") == "31 m"
}

test "on a tablet, the clear road's label leaves the oncoming car in view" {
  set_time_limit(120s)
  tab = set_off(pass: :larch)
  tab.resize(820, 1180)
  wait(20s)

  // The car's roof runs from 101.9 m to 104 m.
  picture = Picture { tab, route: larch_gap, van: 74.2 }
  roof = [102.2, 102.6, 103.0, 103.4, 103.7].map(at => picture.color_in_other_lane(at, 1.87))
  expect roof[0] != label_green and roof.all(color => color == roof[0])
}

test "a click on a vehicle waves it past, and a click on the hillside doesn't" {
  set_time_limit(120s)
  tab = set_off()
  wait(10s)
  for (left, expected) in [(20.0, "18 m"), (-lane, "Going")] {
    spot = Picture { tab }.spot(24.6, left, 1.0)
    tab.point_at(css("canvas"), spot.x, spot.y)
    tab.pointer_down()
    tab.pointer_up()
    expect needs(tab) == [expected]
  }
}

test "each driver has a tag, and a click on the second one's means the second driver" {
  set_time_limit(120s)
  tab = set_off()
  wait(20s)
  var trip = Trip(cowbell_saddle, 1)
  run(edit trip, 20)
  shown = Picture { tab, van: 74.2 }.tags(trip)

  // This looks just above each tag's writing. Zuzu's is green, as there's just the 18 m for it.
  papers = shown.map(tag => tab.color_at(css("canvas"), tag.center.x, tag.center.y - 9.0))
  expect papers == [label_green, cream]

  tab.point_at(css("canvas"), shown[1].center.x, shown[1].center.y)
  tab.pointer_down()
  tab.pointer_up()
  expect reading(tab, ".advice") == "There wasn't enough clear road for Dr. Okafor."
}

test "a tag's writing can be seen, and fills its pill but for the margins" {
  set_time_limit(120s)
  tab = set_off()
  wait(10s)
  var trip = Trip(cowbell_saddle, 1)
  run(edit trip, 10)
  center = Picture { tab }.tags(trip)[0].center

  // Zuzu's tag is white on green, and this reads the row just below its middle.
  row = List.filled_by(
    81,
    i => tab.color_at(css("canvas"), center.x - 40.0 + F64(i), center.y + 3.0),
  )
  left = row.find(label_green) else panic("the pill should be there")
  right = row.find_last_where(color => color == label_green) else left
  pill = row[left..=right]
  first_ink = pill.find_where(color => color.r > 200) else panic("there should be writing")
  last_ink = pill.find_last_where(color => color.r > 200) else first_ink
  for margin in [first_ink, pill.size - 1 - last_ink] { expect 6 <= margin <= 12 }
}

test "each of the ten digits is painted as itself, and a milk truck behind the van reads 57" {
  set_time_limit(300s)
  tab = set_off()
  tab.resize(800, 600, pixel_ratio: 2.0)
  var trip = Trip(cowbell_saddle, 1), figures_read = List<Text>()
  for seconds in 1..=30 {
    wait(1s)
    run(edit trip, 1)
    if seconds is not 20 | 25 | 27 | 28 | 30 { continue }

    shown = Picture { tab, van: to_meters(trip.traffic.van) }.tags(trip)
    figures_read.append(shown.map(tag => read_figure(tab, tag.center)))

    // Zuzu goes, and then Dr. Okafor, which lets Big Ueli close up.
    if seconds <= 25 {
      tab.press("1")
      trip.wave(trip.traffic.line[0].number)
    }
  }

  expect figures_read == ["18", "40", "32", "94", "63", "57"]
  expect needs(tab) == ["57 m"] and names_in_line(tab) == ["Big Ueli"]
}

test "on a phone the controls fit, and a tap on a vehicle waves it past" {
  set_time_limit(120s)
  tab = set_off()
  tab.resize(360, 680, pixel_ratio: 3.0)
  wait(10s)
  expect not tab.overflows_horizontally(css("html, .panel, .control, .top-bar"))
  expect tab.bounding_box(css("canvas")).height > 450.0

  spot = Picture { tab }.spot(24.6, -lane, 1.0)
  tab.finger_down(css("canvas"), spot.x, spot.y)
  tab.finger_up()
  expect needs(tab) == ["Going"]
}

// The page draws its own seed, so this finds a trip with the same line after this long a wait.
fn trip_like(tab: BrowserTab, route: Route, seconds: Int) -> Trip {
  figures_shown = needs(tab)
  for seed in 0..200 {
    var trip = Trip(route, seed)
    run(edit trip, seconds)
    labels = List.filled_by(trip.traffic.line.size, place => status_of(trip, place).label())
    if labels == figures_shown { return trip }
  }

  panic("no trip has that line")
}

test "on a phone no tag is under the advice, a bar or another tag, and each means its driver" {
  set_time_limit(180s)
  (pass, seconds, width, height) =
    each((Classic.cowbell, 39, 390, 800), (Classic.larch, 41, 800, 370))
  (tab, route) = (set_off(pass: pass), pass.route())
  tab.resize(width, height)
  wait(1s * seconds)
  trip = trip_like(tab, route, seconds)
  picture = Picture { tab, route, van: to_meters(trip.traffic.van) }
  shown = picture.tags(trip)
  expect shown.map(tag => tag.number)[..4] == [0, 1, 2, 3]

  var taken = tab.bounding_boxes(css(".advice span, .top-bar, .dashboard"))
  expect taken.size == 3
  for tag in shown {
    (x, y) = (tag.center.x, tag.center.y)
    pill = BoundingBox { x: x - 32.0, y: y - 12.0, width: 64.0, height: 24.0 }
    expect 32.0 <= x <= F64(width) - 32.0 and not taken.any(box => box.overlaps(pill))
    taken.push(pill)
    for down in [-9.0, 9.0] {
      expect [label_green, cream].has(tab.color_at(css("canvas"), x, y + down))
    }
  }

  // A wave either sends its driver or tries their patience, and their card shows both.
  for tag in shown {
    before = cards(tab)
    tab.finger_down(css("canvas"), tag.center.x, tag.center.y)
    tab.finger_up()
    for place, card in cards(tab) { expect (card != before[place]) == (place == tag.number) }
  }
}

fn cards(tab: BrowserTab) -> List<(Text, Text?)> {
  labels = needs(tab)
  List.filled_by(
    labels.size,
    i => (labels[i], tab.attribute(css("li:nth-child({i + 1}) .patience"), "style")),
  )
}

test "a tag that's out of reach is dark and struck out, and an ordinary one isn't" {
  set_time_limit(120s)
  tab = set_off()
  wait(26500ms)
  var trip = Trip(cowbell_saddle, 1)
  run_ticks(edit trip, 53 * second / 2)
  shown = Picture { tab, van: to_meters(trip.traffic.van) }.tags(trip)
  expect needs(tab) == ["18 m", "40 m", "116 m"]

  // Both have white writing, and only a line is white all the way along.
  is_struck_out = [shown[0], shown[2]].map(tag => [-1.0, 0.0].any(down => {
    row = List.filled_by(41, i => tag.center + pixel(F64(i) - 20.0, down))
    row.all(spot => tab.color_at(css("canvas"), spot.x, spot.y).r > 180)
  }))

  expect is_struck_out == [false, true]
  expect tab.color_at(css("canvas"), shown[2].center.x, shown[2].center.y - 9.0)
    == TestColor { r: 0x4d, g: 0x4a, b: 0x55, a: 255 }
}

// This looks at the thick of the plume, just behind the exhaust.
fn Picture.has_black_smoke(self) -> Bool {
  spot = @spot(@van - 6.6, -lane - 2.0, 0.7)
  color = @tab.color_at(css("canvas"), spot.x, spot.y)
  [color.r, color.g, color.b].all(level => level < 60)
}

test "the exhaust pours black smoke just while the van is floored" {
  set_time_limit(120s)
  tab = set_off()
  var trip = Trip(cowbell_saddle, 1)
  for seconds in 1..=13 {
    wait(1s)
    run(edit trip, 1)
    picture = Picture { tab, van: to_meters(trip.traffic.van) }
    expect picture.has_black_smoke() == (3 <= seconds < 12)
    if seconds == 2 {
      tab.press("f")
      expect trip.floor_it()
    }
  }
}

// Those of these distances up the road at which the far side of the other lane is outlined.
fn Picture.outlined_among(self, distances: [F64]) -> List<F64> {
  distances.filter(at => {
    spot = @spot(at, half_width, 0.0)
    @tab.color_at(css("canvas"), spot.x, spot.y) == outline_orange
  })
}

// After 20 s the van is 74.2 m up the road, the green ends at 93 m, and 40 m more comes to 114.2.
test "the road that a driver needs is outlined, even in the cloud, while the pointer is on their card" {
  set_time_limit(120s)
  tab = set_off()
  wait(19500ms)
  tab.hover("Wave Dr. Okafor past")
  wait(500ms)
  expect needs(tab) == ["18 m", "40 m"]
  (picture, distances) = (Picture { tab, van: 74.2 }, [72.0, 75.0, 85.0, 105.0, 113.5, 116.0])
  expect picture.outlined_among(distances) == [75.0, 85.0, 105.0, 113.5]
  expect picture.green_among([85.0, 105.0]) == [85.0] and picture.has_cloud(108.0)

  tab.hover(css(".clear-road"))
  wait(500ms)
  expect Picture { tab, van: 76.3 }.outlined_among(distances).is_empty()
}

// Whether anything as large as a tag has one of these colors.
fn shows_any(tab: BrowserTab, colors: [TestColor]) -> Bool {
  box = tab.bounding_box(css("canvas"))
  for x in 0..box.width.to_int_clamped() by 25 {
    for y in 0..box.height.to_int_clamped() by 5 {
      if colors.has(tab.color_at(css("canvas"), F64(x), F64(y))) { return true }
    }
  }

  false
}

// Without motion, the picture stays as it is 62 s into the trip.
test "behind the title a line follows the van, with no green, cloud, tags or label" {
  set_time_limit(180s)
  tab = open_blank_tab()
  tab.set_reduced_motion(true)
  tab.visit("/")
  tab.set_frame_rate(2)
  wait(1s)
  expect tab.name_of(css("canvas")) == "The van climbing Cowbell Saddle"

  var trip = Trip(cowbell_saddle, 2)
  run(edit trip, 62)
  picture = Picture { tab, van: to_meters(trip.traffic.van), is_backdrop: true }

  // Dr. Okafor's orange car is second in line.
  roof = picture.spot(picture.van - 13.5, -lane, 1.87)
  expect tab.color_at(css("canvas"), roof.x, roof.y) == TestColor { r: 242, g: 164, b: 42, a: 255 }
  expect not picture.has_cloud(to_meters(trip.traffic.horizon) + 15.0)
  expect not shows_any(tab, [clear_green, label_green, cream])

  tab.click(css("#meadow"))
  wait(10s)
  expect shows_any(tab, [label_green])
}
