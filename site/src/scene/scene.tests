import ../rules/route { Route, forest, glacier, meadow }

// These play whole trips, and look at where the vehicles are drawn, which no proof covers.
import random
import ../rules/careless { crowded_trip, play_at_random }
import ./course { lane }

// Calls `look` twelve times a second, with the drivers who've lately got past.
fn watch_trip(take trip: Trip, seed: Int, look: fn(Course, Trip, [Happening])) {
  course = Course(trip.route)
  var rng = random.new(seed), departures = List<Happening>()
  while not trip.is_over() {
    play_at_random(edit trip, edit rng)
    trip.tick()
    for event in trip.take_events() {
      if event is :departed(_) {
        departures.push(Happening { event, tick: trip.ticks, van: trip.traffic.van })
      }
    }

    departures.retain(happening => trip.ticks - happening.tick < happenings.lifetime)
    if trip.ticks % 5 == 0 { look(course, trip, departures) }
  }
}

fn half_width(figure: Figure) -> F64 { min(figure.length / 4.0, 1.3) }

fn are_touching(a: Figure, b: Figure) -> Bool {
  (a.middle() - b.middle()).length() < (a.length + b.length) / 2.0
    and (a.left - b.left).abs() < half_width(a) + half_width(b)
}

// Its middle is within a centimeter of this place.
fn stands_at(course: Course, figure: Figure, at: Int, left: F64) -> Bool {
  (
    figure.pose.at(-figure.length / 2.0, 0.0, 0.0) - course.place(to_meters(at), left: left)
  ).length() < 0.01
}

test "no two vehicles are ever drawn in the same place" (seed: Int) {
  set_time_limit(120s)
  expect_nothing_touches(Trip(each(meadow, forest, glacier), seed), seed)
}

test "nor are they on a tour's roads, with the longest line that can follow you" {
  set_time_limit(120s)
  number = each(1..=28)
  expect_nothing_touches(crowded_trip(number, number % 7), number)
}

fn expect_nothing_touches(take start: Trip, seed: Int) {
  watch_trip(start, seed, (course, trip, departures) => {
    vehicles = figures.all(course, trip)
      + departures.flat_map(happening => happenings.figures_for(course, trip, happening))
    for i, figure in vehicles {
      for other in vehicles[..i] { expect not are_touching(figure, other) }
    }
  })
}

test "each car that's in view, and each driver in the line, is drawn where the rules have them" {
  set_time_limit(120s)
  watch_trip(
    each(Trip(meadow, 1), Trip(forest, 1), Trip(glacier, 1), crowded_trip(1, 6)),
    1,
    (course, trip, _) => {
      (traffic, vehicles) = (trip.traffic, figures.all(course, trip))
      for car in traffic.oncoming {
        drawn = vehicles.first_where(
          figure => figure.number is none and stands_at(course, figure, car.at + 2100, lane)
        )
        expect (drawn is not none) == (car.at < traffic.horizon)
        if car.at < traffic.horizon - 3000 { expect drawn?.opacity == 1.0 }
      }

      for place, follower in traffic.line {
        // A wedding party is three cars, and the second is at its middle.
        own = vehicles.filter(figure => figure.number == follower.number)
        central = own[own.size / 2]
        (lead, left) = match traffic.pass {
          some(pass) if pass.place == place => (pass.lead(), central.left)
          else => (-follower.behind, -lane)
        }

        expect stands_at(course, central, traffic.van + lead - follower.kind.length / 2, left)
      }
    },
  )
}
