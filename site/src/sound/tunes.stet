// Every sound in the game, as a few notes.
import ../rules/cupboards { Cupboard }
import ../rules/trip { Event, Trip }
import ../rules/vehicles { Kind }

pub table Voice | volume: F64 {
  horn          | 0.035
  bell          | 0.1
  knock         | 0.05
}

// `pitch` is in hertz, and `delay` and `length` are in seconds. The pitch ends up `bend` times as
// high.
pub data Note { voice: Voice, pitch: F64, length: F64, delay: F64 = 0.0, bend: F64 = 1.0 }

pub const slam = [Note { voice: :bell, pitch: 170.0, length: 0.12, bend: 0.4 }]
pub const click = [Note { voice: :knock, pitch: 900.0, length: 0.04 }]
pub const glug = melody(:bell, [260.0, 320.0, 390.0, 470.0], 0.08)
pub const fanfare = melody(:bell, [392.0, 523.0, 659.0, 784.0, 659.0, 784.0, 1047.0], 0.16)

pub const homecoming = melody(
  :bell,
  [392.0, 523.0, 659.0, 784.0, 523.0, 698.0, 880.0, 1047.0, 587.0, 784.0, 988.0, 1175.0, 1047.0],
  0.18,
)

// Each is still sounding when the next begins, and the two pitches beat against each other.
const roar = [
  Note { voice: :horn, pitch: 82.0, length: 0.2, bend: 1.15 },
  Note { voice: :horn, pitch: 117.0, length: 0.2, bend: 1.15 },
]

table horn_pitch(kind: Kind) -> F64 {
  :motorcycle => 620.0
  :roadster   => 520.0
  :car        => 415.0
  :wedding    => 392.0
  :bus        => 260.0
  :milk_truck => 175.0
}

pub fn for_event(trip: Trip, event: Event) -> List<Note> {
  // The honk is kept for the moment when a driver's patience runs out.
  claim (blare called) == (event is :lost_patience(_))

  match event {
    :pulled_out(number) => [
      Note { voice: :horn, pitch: pitch_of(trip, number) / 5.0, length: 0.9, bend: 2.0 },
    ]
    :refused(number) | :stood_down(number) => groan(pitch_of(trip, number))
    :lost_patience(number) => blare(pitch_of(trip, number))
    :departed(gone) => if trip.guests[gone.number].is_thankful() {
      toot(gone.kind)
    } else {
      groan(horn_pitch(gone.kind))
    }
    :spilled(_) => melody(:bell, [2100.0, 3300.0, 1700.0, 2800.0], 0.05)
    :boiled_over => [Note { voice: :knock, pitch: 1200.0, length: 1.6, bend: 1.7 }]
  }
}

// The putter of the engine, which quickens with the van, its roar while that's floored, and the
// rattle of any loose door.
pub fn for_tick(trip: Trip) -> List<Note> {
  var notes = List<Note>()
  if trip.van.is_stopped() { return notes }

  if trip.traffic.van % 650 < trip.speed() {
    notes.push(Note { voice: :knock, pitch: 95.0, length: 0.08, bend: 0.6 })
  }

  if trip.traffic.is_floored() and trip.ticks % 6 == 0 { notes.extend(roar) }

  is_rattling = Cupboard.all.any(cupboard => trip.kitchen.door(cupboard) == :rattling)
  if is_rattling and trip.ticks % 30 is 0 | 5 | 10 {
    notes.push(Note { voice: :knock, pitch: 1400.0, length: 0.03 })
  }

  notes
}

fn pitch_of(trip: Trip, number: Int) -> F64 { horn_pitch(trip.guests[number].driver.kind) }

// The wedding party plays "Here Comes the Bride".
fn toot(kind: Kind) -> List<Note> {
  pitch = horn_pitch(kind)
  if kind != :wedding { return melody(:horn, [pitch, pitch * 1.25], 0.12) }

  [(392.0, 0.0, 0.3), (523.0, 0.36, 0.22), (523.0, 0.63, 0.08), (523.0, 0.73, 0.5)].map(
    ((note, delay, length)) => Note { voice: :horn, pitch: note, delay, length }
  )
}

fn groan(pitch: F64) -> List<Note> { [Note { voice: :horn, pitch, length: 0.35, bend: 0.7 }] }

fn blare(pitch: F64) -> List<Note> {
  [pitch, pitch * 1.19].map(note => Note { voice: :horn, pitch: note, length: 0.6 })
}

fn melody(voice: Voice, pitches: [F64], beat: F64) -> List<Note> {
  List.filled_by(pitches.size, i => Note {
    voice,
    pitch: pitches[i],
    length: beat,
    delay: F64(i) * beat,
  })
}
