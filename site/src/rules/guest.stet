// One driver's time behind the van, and what they make of it.
import json { Json }
import ./cast { Driver }
import ./cupboards { Cupboard }
import ./traffic { Way }
import ./units { second }

// Each of these tries a driver's patience as much as this long a wait.
const false_wave_cost: Int = 5 * second
const pelting_cost: Int = 8 * second

pub type Stars = Int where 1 <= it <= 5

// Someone who was still behind the van at a summit, with the ticks of patience that they'd spent.
pub data Straggler { driver: Driver, spent: u32 }
pub Straggler is Json

// `spent_earlier` is the patience that they lost on earlier passes, `way` is how they got past, and
// `pelted_from` is the cupboard that last spilled in front of them.
pub data Guest {
  driver: Driver,
  spent_earlier: Size = 0,
  waited: Size = 0,
  false_waves: Size = 0,
  pelted_from: Cupboard? = none,
  way: Way? = none,
}

pub type Annoyance = tick_of_waiting | false_wave | pelting(Cupboard)

pub fn Guest.put_up_with(edit self, annoyance: Annoyance) {
  match annoyance {
    :tick_of_waiting => @waited += 1
    :false_wave => @false_waves += 1
    :pelting(cupboard) => @pelted_from = cupboard
  }
}

fn Guest.patience_spent(self) -> Int {
  pelting = if @pelted_from is none { 0 } else { pelting_cost }
  @spent_earlier + @waited + @false_waves * false_wave_cost + pelting
}

// How much of their patience has gone. It carries on past 100.
pub fn Guest.percent_fed_up(self) -> Int { @patience_spent() * 100 / (@driver.patience * second) }

pub fn Guest.as_straggler(self) -> Straggler {
  claim is_straggling(self, result)

  Straggler { driver: @driver, spent: u32(@patience_spent()) }
}

pub fn Straggler.as_guest(self) -> Guest { Guest { driver: @driver, spent_earlier: @spent } }

pub fn Guest.is_out_of_patience(self) -> Bool {
  claim result == has_had_enough(self)

  @percent_fed_up() >= 100
}

// It's the same driver, with the same patience left.
pub spec fn is_straggling(guest: Guest, straggler: Straggler) -> Bool {
  straggler.driver == guest.driver
    and guest.driver.patience * second - straggler.spent == patience_left(guest)
}

pub spec fn has_had_enough(guest: Guest) -> Bool { patience_left(guest) <= 0 }

// In ticks. Each false wave counts as five more seconds of waiting, and being hit as eight.
pub spec fn patience_left(guest: Guest) -> Int {
  pelting = if guest.pelted_from is none { 0 } else { 8 }
  (guest.driver.patience - 5 * guest.false_waves - pelting) * second
    - guest.waited
    - guest.spent_earlier
}

// The stars that they'd give if they got past now.
pub fn Guest.mood(self) -> Stars { stars_for(@percent_fed_up()) }

table stars_for(percent_fed_up: Int) -> Stars {
  0..=49    => 5
  50..=74   => 4
  75..=99   => 3
  100..=149 => 2
  else      => 1
}

// Nobody who was stuck all the way to the summit gives more than two stars.
pub fn Guest.stars(self) -> Stars {
  if @way is none { min(@mood(), 2) } else { @mood() }
}

pub fn Guest.is_thankful(self) -> Bool {
  claim result == (@way is not none and not has_had_enough(self))

  @stars() >= 3
}

pub fn Guest.note(self) -> Str {
  if @is_thankful() { @driver.thanks } else { @driver.complaint }
}

// What happened to them, in plain words.
pub fn Guest.story(self) -> Text {
  seconds = @waited / second
  var story = match @way {
    some(:overtook) => "Waved past after {seconds} s."
    some(:let_by) => "Let by at a turnout after {seconds} s."
    none => "Still behind you at the top, after {seconds} s."
  }

  if @false_waves > 0 {
    story.add(" Got {@false_waves.with_noun("false wave", "false waves")}.")
  }

  if @pelted_from is some(cupboard) { story.add(" Hit by {cupboard.item}.") }
  if @spent_earlier > 0 { story.add(" Followed you from the last pass.") }
  story
}
