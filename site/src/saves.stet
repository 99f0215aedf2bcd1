// What the browser keeps between visits: the logbook, the latest tour and the best one.
import storage
import ./rules/logbook { Logbook }
import ./rules/roads { TourNumber }
import ./rules/route { Classic }
import ./rules/score
import ./rules/tour { BestTour, Tour, best_after, save_start, save_summit }
import ./rules/trip { Trip }

live saved_logbook = storage.slot("logbook", Logbook {})
pub live records = @saved_logbook.value

// It has a slot to itself, so that nothing else is lost if it can't be read. It stays there once it
// has ended, so that another tab can't bring it back.
live saved_tour = storage.slot<Tour?>("tour", none)

pub live unfinished_tour = if @saved_tour.value is some(tour) and not tour.has_ended() {
  some(tour)
} else {
  none
}

live saved_best = storage.slot<BestTour?>("best_tour", none)
pub live best_tour = @saved_best.value

pub fn record(pass: Classic, trip: Trip) {
  (points, stickers) = (score.points(trip), score.stickers(trip))
  @saved_logbook.change(it => it.record(pass, points, stickers))
}

// Returns the number of an unfinished tour that's in the way, unless that's the one `given_up`.
pub fn start_tour(number: TourNumber, given_up: TourNumber?) -> TourNumber? {
  @saved_tour.change(it => save_start(edit it, number, given_up))
}

// It isn't, once another tab has driven on with it or replaced it.
pub fn is_current(tour: Tour) -> Bool { tour.is_current(@saved_tour.value) }

// Returns the tour at the summit, or none if the pass can't count.
pub fn count_pass(at_foot: Tour, trip: Trip) -> Tour? {
  at_summit = at_foot.after(trip)
  if not @saved_tour.change(it => save_summit(edit it, at_foot, at_summit)) { return none }
  if at_summit.has_ended() { @saved_best.change(it => it = best_after(it, at_summit)) }
  at_summit
}
