// Plays a whole trip at random, and stops every so often for a test to look at it.
import random { Rng }
import ../rules/careless { play_at_random }
import ../rules/trip { Trip }
import ../rules/units { second, to_meters }
import ./camera { Camera }
import ./course { Course }
import ./happenings { Happening }
import ./space { Pixel }
import ./sprites { Sprite }

pub type Watch {
  pub readonly course: Course,
  pub readonly trip: Trip,
  pub readonly recent: List<Happening> = [],
  interval: Int,
  is_idle: Bool,
  rng: Rng,
}

// It stops every `interval` ticks. An idle player presses nothing.
pub fn Watch.new(
  take trip: Trip,
  seed: Int,
  interval: Int = second,
  is_idle: Bool = false,
) -> Watch {
  Watch { course: Course(trip.route), trip, interval, is_idle, rng: random.new(seed) }
}

// Plays on to the next stop, and returns false if the trip is over before then.
pub fn Watch.play_on(edit self) -> Bool {
  while not @trip.is_over() {
    if not @is_idle { play_at_random(edit @trip, edit @rng) }
    @trip.tick()
    for event in @trip.take_events() {
      @recent.push(Happening { event, tick: @trip.ticks, van: @trip.traffic.van })
    }

    oldest = @trip.ticks - happenings.lifetime
    @recent.retain(happening => happening.tick > oldest)
    if @trip.ticks % @interval == 0 { return true }
  }

  false
}

pub fn Watch.vehicles(self) -> List<Sprite> { sprites.all(@course, @trip) }

pub fn Watch.camera(self, size: Pixel, pull_back: F64) -> Camera {
  Camera(@course, to_meters(@trip.traffic.van), size, pull_back)
}

// It's anywhere in the range that the game's camera has.
pub fn Watch.random_pull_back(edit self) -> F64 { 1.0 + 0.35 * @rng.float() }
