// The line of vehicles behind the van, and how they keep their distance.
import ./units { meter }
import ./vehicles { Kind, van_length }

const following_gap = 2000

// Where the first in line drives, and where a newcomer is first seen, measured as `behind` is.
pub const first_slot: Int = van_length + following_gap
pub const joining_distance: Int = 80 * meter

// The speed at which the line rolls past a van that's in a turnout.
const rolling_speed = 140

// Drivers are numbered from 0 as they arrive. `behind` is from the van's nose back to their own.
pub data Follower { key number: Int, kind: Kind, behind: Int }

// The nearest that the next vehicle may come.
pub fn Follower.next_slot(self) -> Int { @behind + @kind.length + following_gap }

pub fn Follower.is_alongside(self) -> Bool { @behind < first_slot }

pub fn Follower.is_past_van(self) -> Bool { -@behind >= @kind.final_lead() }

// Everyone is in the order that they arrived in, and a safe distance behind the one in front.
pub spec fn is_orderly(line: [Follower]) -> Bool {
  every i in 1..line.size {
    line[i - 1].number < line[i].number and line[i - 1].next_slot() <= line[i].behind
  }
}

// Each is just 2 m from the bumper in front.
pub spec fn is_closed_up(line: [Follower]) -> Bool {
  every i, follower in line {
    tail_ahead = if i == 0 { van_length } else { line[i - 1].behind + line[i - 1].kind.length }
    follower.behind == tail_ahead + 2 * meter
  }
}

pub spec fn has_same_drivers(a: [Follower], b: [Follower]) -> Bool {
  a.size == b.size
    and every i in 0..a.size { a[i].number == b[i].number and a[i].kind == b[i].kind }
}

// Moves everyone up for one tick. They stop behind the van unless `is_way_open`, but one who has
// already drawn alongside it carries on.
pub fn closed_up(line: [Follower], is_way_open: Bool) -> List<Follower> {
  proved require is_orderly(line)
  claim is_orderly(result) and has_same_drivers(result, line)
  claim every i in 0..line.size {
    is_way_open or line[i].behind < first_slot or result[i].behind >= first_slot
  }

  var moved = List<Follower>()
  for follower in line {
    is_rolling_by = is_way_open or follower.is_alongside()
    var slot = if is_rolling_by { follower.behind - rolling_speed } else { first_slot }
    if moved.last() is some(ahead) { slot = max(slot, ahead.next_slot()) }
    speed = if is_rolling_by { rolling_speed } else { catching_up_speed(follower.behind - slot) }
    moved.push(Follower { ..follower, behind: max(slot, follower.behind - speed) })
  }

  moved
}

// Drivers race up to the line, and brake as they reach it.
fn catching_up_speed(room: Int) -> Int { (room / 30).clamp(20, 280) }
