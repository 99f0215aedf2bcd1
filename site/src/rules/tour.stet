// A tour as it stands between two passes: what has been scored, and what follows the van.
import json { Json }
import ./cast { deal_newcomers }
import ./engine { Cups, full_jug }
import ./guest { Straggler, has_had_enough, patience_left }
import ./roads { PassIndex, TourNumber, dice_for, drivers_on, passes_in_tour, road }
import ./route { Route }
import ./score { Sticker }
import ./trip { Trip, is_evening_line, is_morning_start }

pub const marks_to_end = 3

// Missing either of these is a black mark.
const required_stickers: List<Sticker> = [:courtesy, :daylight]

// How one pass went.
pub data Outcome { points: i32, stickers: List<Sticker> }
pub Outcome is Json

pub fn Outcome.missed(self) -> List<Sticker> {
  claim result.size == Int(not @stickers.has(:courtesy)) + Int(not @stickers.has(:daylight))

  required_stickers.filter(sticker => not @stickers.has(sticker))
}

pub type Tour {
  pub readonly number: TourNumber,
  pub readonly outcomes: List<Outcome>,
  pub readonly stragglers: List<Straggler>,
  pub readonly cups: Cups,
} where could_follow(stragglers, outcomes.size)
  claim @outcomes.size <= passes_in_tour

// A saved tour that breaks either of those conditions can't be read.
pub Tour is Json

// Nobody is in the line twice, and it's no longer than the last pass's could have been.
fn could_follow(stragglers: [Straggler], passes: Size) -> Bool {
  stragglers.size <= (if 1 <= passes <= passes_in_tour { drivers_on(passes - 1) } else { 0 })
    and Set.of(stragglers.map(straggler => straggler.driver.name)).size == stragglers.size
}

pub fn Tour.new(number: TourNumber) -> Tour {
  Tour { number, outcomes: [], stragglers: [], cups: full_jug }
}

pub fn Tour.total(self) -> Int { @outcomes.sum(outcome => Int(outcome.points)) }

pub fn Tour.marks(self) -> Int { @outcomes.sum(outcome => outcome.missed().size) }

pub fn Tour.has_ended(self) -> Bool { @marks() >= marks_to_end or @outcomes.size == passes_in_tour }

pub fn Tour.is_home(self) -> Bool { @outcomes.size == passes_in_tour and @marks() < marks_to_end }

// The first unfinished pass.
pub fn Tour.next_pass_index(self) -> PassIndex {
  require not @has_ended()

  @outcomes.size
}

pub fn Tour.next_road(self) -> Route { road(@number, @next_pass_index()) }

// Nothing is left to chance here, so a pass starts the same way however often it's begun.
pub fn Tour.next_trip(self) -> Trip {
  claim is_morning_start(result, @stragglers, @cups) and result.route.classic is none

  pass_index = @next_pass_index()

  // The wedding party is on every pass, and isn't in the deck.
  dealt = List.filled_by(pass_index, earlier => drivers_on(earlier) - 1).sum()
  var rng = dice_for(@number, :drivers)
  following = @stragglers.map(straggler => straggler.driver)
  newcomers = deal_newcomers(drivers_on(pass_index), following, dealt, edit rng)
  Trip.at_foot(@next_road(), @stragglers, newcomers, @cups, dice_for(@number, :traffic(pass_index)))
}

// The tour at the summit of its next pass, which was driven in this trip.
pub fn Tour.after(self, trip: Trip) -> Tour {
  require not @has_ended()

  // The pass counts once, and the earlier ones stay as they were.
  claim result.number == @number and result.outcomes.size == @outcomes.size + 1
  claim result.outcomes[..@outcomes.size] == @outcomes
  claim result.total() == @total() + score.points(trip)

  // It's a black mark to have more than one complaint in five, and another to miss the sunset.
  spec is_rude = trip.guests.size - score.thanks(trip) > trip.guests.size / 5
  spec is_late = trip.time_taken >= trip.route.daylight
  claim result.marks() == @marks() + Int(is_rude) + Int(is_late)

  // The third mark ends the tour, even at the seventh summit.
  claim result.has_ended() == (result.marks() >= 3 or @outcomes.size == 6)
  claim result.is_home() == (result.marks() < 3 and @outcomes.size == 6)

  claim is_evening_line(trip, result.stragglers) and result.cups == trip.cups_at_top

  outcome = Outcome { points: i32(score.points(trip)), stickers: score.stickers(trip) }
  Tour {
    number: @number,
    outcomes: @outcomes + [outcome],
    stragglers: trip.stragglers(),
    cups: trip.cups_at_top,
  }
}

// The second rule holds overnight. Nobody is lost, added or moved up, and nobody's patience
// changes, so one who has honked can't honk again.
pub proof fn line_is_kept_overnight(evening: Trip, tour: Tour, morning: Trip) {
  require is_evening_line(evening, tour.stragglers)
    and is_morning_start(morning, tour.stragglers, tour.cups)
  claim morning.traffic.line.size == evening.traffic.line.size
  claim every place, follower in evening.traffic.line {
    before = evening.guests[follower.number]
    now = morning.guests[morning.traffic.line[place].number]
    now.driver == before.driver
      and morning.traffic.line[place].kind == follower.kind
      and patience_left(now) == patience_left(before)
      and has_had_enough(now) == has_had_enough(before)
  }
}

// Another tab may have driven on with the tour that's `saved`, or have replaced it.
pub fn Tour.is_current(self, saved: Tour?) -> Bool { saved is none or saved == self }

// Saves a new tour, unless an unfinished one is in its way, whose number is then returned.
// `given_up` is the tour that the player has agreed to give up.
pub fn save_start(edit saved: Tour?, number: TourNumber, given_up: TourNumber?) -> TourNumber? {
  // An unfinished tour is kept unless it's the one given up, and nothing else stops a new one.
  claim if old saved is some(was) and not was.has_ended() and given_up != was.number {
    saved == was and result == was.number
  } else {
    saved == Tour(number) and result is none
  }

  if saved is some(tour) and not tour.has_ended() and given_up != tour.number { return tour.number }
  saved = Tour(number)
  none
}

// Saves the tour at a summit, and returns false if its pass can't count.
pub fn save_summit(edit saved: Tour?, at_foot: Tour, at_summit: Tour) -> Bool {
  claim result == (old saved is none or old saved == at_foot)
  claim if result { saved == at_summit } else { saved == old saved }

  if not at_foot.is_current(saved) { return false }
  saved = at_summit
  true
}

pub data BestTour { number: TourNumber, total: Int }
pub BestTour is Json

// The best total of any tour that has ended, once this one is taken into account.
pub fn best_after(best: BestTour?, tour: Tour) -> BestTour? {
  claim if tour.has_ended() and (best is none or tour.total() > (best?.total else 0)) {
    result?.number == tour.number and result?.total == tour.total()
  } else {
    result == best
  }

  if not tour.has_ended() or (best is some(older) and older.total >= tour.total()) { return best }
  BestTour { number: tour.number, total: tour.total() }
}
