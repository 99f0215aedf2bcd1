import random
import ./careful { Habit, driven_to_the_top }
import ./careless { play_at_random }
import ./cupboards { Cupboard }
import ./status { status_of }
import ./trip { at_the_top_with_a_car_behind, run_ticks }
import ./units { meter, second }

fn played_out(number: TourNumber, habit: Habit) -> Tour {
  var tour = Tour(number)
  while not tour.has_ended() {
    tour = tour.after(driven_to_the_top(tour.next_trip(), habit))
  }

  tour
}

fn times_home(habit: Habit) -> Int {
  List.filled_by(100, i => played_out(i + 1, habit)).count(tour => tour.is_home())
}

test "on tours 1 to 100, a good player gets home 40 to 80 times" {
  set_time_limit(300s)
  expect 40 <= times_home(:plays_well) <= 80
}

test "one who never pulls in, or never waves, gets home fewer than 10 times" {
  set_time_limit(300s)
  expect times_home(each(Habit.never_pulls_in, Habit.never_waves)) < 10
}

fn names_in_line(trip: Trip) -> List<Text> {
  trip.traffic.line.map(follower => trip.guests[follower.number].driver.name)
}

// The names of those who have honked since this was last asked.
fn honkers(edit trip: Trip) -> List<Text> {
  trip.take_events().filter_map(event => if event is :lost_patience(number) {
    trip.guests[number].driver.name
  } else {
    none
  })
}

test "after a first pass of doing nothing, all ten follow, two more join, and nobody honks twice" {
  var first = driven_to_the_top(Tour(417).next_trip(), :does_nothing)
  tour = Tour(417).after(first)
  expect first.guests.size == 10 and score.thanks(first) == 0
  expect tour.outcomes[0].missed().has(:courtesy) and tour.total() == score.points(first)

  start = tour.next_trip()
  expect start.route.summit() == 550 * meter and names_in_line(start) == names_in_line(first)
  expect start.traffic.line.size == 10 and start.traffic.line[0].behind == 7 * meter
  expect start.engine.heat == 80_000 and start.engine.boil_overs == 0 and start.waved.is_empty()
  for cupboard in Cupboard.all {
    expect start.kitchen.door(cupboard) == :shut and start.kitchen.stock(cupboard) == 4
  }

  var next = driven_to_the_top(start, :does_nothing)
  expect next.guests.size == 12 and names_in_line(next)[..10] == names_in_line(first)
  (earlier, later) = (honkers(edit first), honkers(edit next))
  expect earlier.size >= 8 and not later.is_empty() and not later.any(name => earlier.has(name))
}

test "a car that follows with 4 s of patience honks 4 s in, unless it's waved past before then" {
  tour = Tour(each(1, 417, 99_999))
    .after(driven_to_the_top(at_the_top_with_a_car_behind(), :does_nothing))
  var trip = tour.next_trip()
  expect trip.engine.cups == 1
  run_ticks(edit trip, 4 * second - 1)
  expect names_in_line(trip) == ["Dr. Okafor"] and honkers(edit trip).is_empty()

  var waved_past = copy trip
  trip.tick()
  expect honkers(edit trip) == ["Dr. Okafor"]

  waved_past.wave(0)
  expect driven_to_the_top(waved_past, :does_nothing).guests[0].is_thankful()
}

fn tour_with(stickers: [List<Sticker>]) -> Tour {
  Tour { ..Tour(1), outcomes: stickers.map(earned => Outcome { points: 100, stickers: earned }) }
}

test "with two marks after six passes, the seventh gets you home just if it earns both stickers" {
  six = List.filled(5, Sticker.all.list()) + [[Sticker.intact]]
  expect tour_with(six).marks() == 2 and not tour_with(six).has_ended()
  expect not tour_with(six).is_home()

  home = tour_with(six + [[Sticker.courtesy, Sticker.daylight]])
  late = tour_with(six + [[Sticker.courtesy, Sticker.intact]])
  expect home.is_home() and not late.is_home() and late.marks() == 3
  for tour in [home, late] { expect tour.has_ended() and tour.total() == 700 }
}

test "doing nothing ends a tour at its second summit, with four marks" {
  tour = played_out(417, :does_nothing)
  expect tour.outcomes.size == 2 and tour.marks() == 4 and not tour.is_home()
}

test "however a tour is played, its roads are its own, and the line and the honks carry over" {
  number = each(1..=12)
  var rng = random.new(number), tour = Tour(number)
  var line = List<Text>(), have_honked = List<Text>()
  for pass_index in 0..passes_in_tour {
    var trip = tour.next_trip()
    expect trip.route == road(number, pass_index) and names_in_line(trip) == line
    while not trip.is_over() {
      play_at_random(edit trip, edit rng)
      trip.tick()
      if not trip.traffic.line.is_empty() { expect status_of(trip, 0) is not :has_room(_) }
      for name in honkers(edit trip) {
        expect not have_honked.has(name)
        have_honked.push(name)
      }
    }

    names = trip.guests.map(guest => guest.driver.name)
    expect names.size == 10 + 2 * pass_index
      and Set.of(names).size == names.size
      and names.has("Ana & Bo")
    line = names_in_line(trip)
    have_honked.retain(name => line.has(name))

    // The marks are wiped, so that even this player sees all seven passes.
    tour = tour.after(trip)
    tour.outcomes[pass_index].stickers = Sticker.all
  }
}

// Each pass is played at random, but in the same way whenever this is called.
fn carelessly_driven(take trip: Trip) -> Trip {
  var rng = random.new(trip.route.drivers)
  while not trip.is_over() {
    play_at_random(edit trip, edit rng)
    trip.tick()
  }

  trip
}

test "the same number and play give the same tour, whether or not it's saved and read at each summit" {
  var straight_through = Tour(each(1..=8))
  var reloaded = copy straight_through
  while not straight_through.has_ended() {
    straight_through = straight_through.after(carelessly_driven(straight_through.next_trip()))
    reloaded = json.decode<Tour>(json.encode(reloaded))
    reloaded = reloaded.after(carelessly_driven(reloaded.next_trip()))
    expect reloaded == straight_through
  }
}

test "a saved tour that couldn't have been driven can't be read" {
  tour = Tour(417).after(driven_to_the_top(Tour(417).next_trip(), :does_nothing))
  (text, first) = (json.encode(tour), json.encode(tour.stragglers[0]))
  outcome = json.encode(tour.outcomes[0])
  expect json.try_decode<Tour>(text) == tour
  for (part, damaged) in [
    (`"number":417`, `"number":0`),
    (`"number":417,`, ""),
    (`"cups":2`, `"cups":3`),
    (`"spent":`, `"spent":-`),
    (`"patience":`, `"patience":99999999999999999`),
    (json.encode(tour.total()), "9000000000000000000"),
    (outcome, ""),
    (outcome, List.filled(8, outcome).join(",")),
    (json.encode(tour.stragglers[1]), first),
    (first, first + "," + first.replace(`"name":"`, `"name":"Young `)),
  ] {
    expect json.try_decode<Tour>(text.replace(part, damaged)) is none
  }
}

test "a pass that two tabs have both driven counts once, and never against another tour" {
  start = Tour(417)
  (good, bad) = (
    start.after(driven_to_the_top(start.next_trip(), :plays_well)),
    start.after(driven_to_the_top(start.next_trip(), :does_nothing)),
  )
  var saved = some(copy start), replaced = some(Tour(5)), cleared: Tour? = none
  expect save_summit(edit saved, start, good) and not save_summit(edit saved, start, bad)
  expect not save_summit(edit replaced, start, good) and save_summit(edit cleared, start, good)
  expect saved == good and replaced == Tour(5) and cleared == good
}

test "only a tour that has ended can be the best, and a tie keeps the older" {
  ended = tour_with([[], []])
  expect best_after(none, tour_with([[]])) is none
  expect best_after(none, ended) == BestTour { number: 1, total: 200 }
  numbers = [199, 200, 201].map(total => best_after(BestTour { number: 9, total }, ended)?.number)
  expect numbers == [1, 9, 9]
}
