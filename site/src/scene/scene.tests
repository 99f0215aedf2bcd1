// These play whole trips, and look at where things are drawn, which no proof covers.
import ../rules/careless { crowded_trip }
import ../rules/route { cowbell_saddle, larch_gap, old_kettle }
import ./course { lane }
import ./watching { Watch }

fn half_width(sprite: Sprite) -> F64 { min(sprite.length / 4.0, 1.3) }

fn are_touching(a: Sprite, b: Sprite) -> Bool {
  (a.middle() - b.middle()).length() < (a.length + b.length) / 2.0
    and (a.left - b.left).abs() < half_width(a) + half_width(b)
}

// Its middle is within a centimeter of this place.
fn stands_at(course: Course, sprite: Sprite, at: Int, left: F64) -> Bool {
  (
    sprite.pose.at(-sprite.length / 2.0, 0.0, 0.0) - course.place(to_meters(at), left: left)
  ).length() < 0.01
}

test "no two vehicles are ever drawn in the same place" (seed: Int) {
  set_time_limit(120s)
  expect_nothing_touches(Trip(each(cowbell_saddle, larch_gap, old_kettle), seed), seed)
}

test "nor are they on a tour's roads, with the longest line that can follow you" {
  set_time_limit(120s)
  number = each(1..=28)
  expect_nothing_touches(crowded_trip(number, number % 7), number)
}

fn expect_nothing_touches(take start: Trip, seed: Int) {
  var watch = Watch(start, seed, interval: 5)
  while watch.play_on() {
    departures = watch.recent.filter(happening => happening.event is :departed(_))
    vehicles = watch.vehicles()
      + departures.flat_map(it => happenings.sprites_for(watch.course, watch.trip, it))
    for i, sprite in vehicles {
      for other in vehicles[..i] { expect not are_touching(sprite, other) }
    }
  }
}

test "each car that's in view, and each driver in the line, is drawn where the rules have them" {
  set_time_limit(120s)
  start = each(Trip(cowbell_saddle, 1), Trip(larch_gap, 1), Trip(old_kettle, 1), crowded_trip(1, 6))
  var watch = Watch(start, 1, interval: 5)
  while watch.play_on() {
    (course, traffic, vehicles) = (watch.course, watch.trip.traffic, watch.vehicles())
    for car in traffic.oncoming {
      drawn = vehicles.first_where(
        sprite => sprite.number is none and stands_at(course, sprite, car.at + 2100, lane)
      )
      expect (drawn is not none) == (car.at < traffic.horizon)
      if car.at < traffic.horizon - 3000 { expect drawn?.opacity == 1.0 }
    }

    for place, follower in traffic.line {
      // A wedding party is three cars, and the second is at its middle.
      own = vehicles.filter(sprite => sprite.number == follower.number)
      central = own[own.size / 2]
      (lead, left) = match traffic.overtake {
        some(overtake) if overtake.place == place => (overtake.lead(), central.left)
        else => (-follower.behind, -lane)
      }

      expect stands_at(course, central, traffic.van + lead - follower.kind.length / 2, left)
    }
  }
}
