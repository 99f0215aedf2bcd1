// The cupboards, whose latches work loose as the van shakes.
import ./units { second }

pub const full_shelf = 4

// A latch's looseness at which the door starts to rattle, and at which it swings open.
const rattling_point = 9000
const opening_point = 14_000

// Slamming one door loosens the others this much, so it doesn't pay to drum on them.
const jolt = 900

const time_to_fall: Int = 3 * second

// `wear` is how fast its latch works loose.
pub table Cupboard | label: Str | item: Str    | wear: Int | shortcut: Str {
  teacups          | "Teacups"  | "a teacup"   | 7         | "a"
  eggs             | "Eggs"     | "an egg"     | 4         | "s"
  pans             | "Pans"     | "a saucepan" | 5         | "d"
}

pub type Door = shut | rattling | open
pub type Stock = Int where 0 <= it <= full_shelf

type Shelf { looseness: Int = 0, ticks_open: Int = 0, stock: Stock = full_shelf }

pub type Kitchen { shelves: [Shelf; 3] }
  // A rattle is never a false alarm.
  claim every shelf in @shelves {
    shelf.stock > 0 or not rattling_point <= shelf.looseness < opening_point
  }

pub fn Kitchen.new() -> Kitchen { Kitchen { shelves: [Shelf {}; 3] } }

pub fn Kitchen.stock(self, cupboard: Cupboard) -> Stock { @shelves[Int(cupboard)].stock }

pub fn Kitchen.losses(self) -> Int { @shelves.sum(shelf => full_shelf - shelf.stock) }

pub fn Kitchen.door(self, cupboard: Cupboard) -> Door {
  looseness = @shelves[Int(cupboard)].looseness
  if looseness >= opening_point {
    :open
  } else if looseness >= rattling_point {
    :rattling
  } else {
    :shut
  }
}

// One tick of shaking. Returns true if something falls out.
pub fn Kitchen.shake(edit self, cupboard: Cupboard, roughness: Int) -> Bool {
  // Nothing is lost from behind a door that's closed.
  claim if result { old @door(cupboard) == :open }
  claim @stock(cupboard) == old @stock(cupboard) - (if result { 1 } else { 0 })
  claim every other: Cupboard { other == cupboard or @stock(other) == old @stock(other) }

  edit shelf = @shelves[Int(cupboard)]
  if shelf.stock == 0 { return false }
  if shelf.looseness < opening_point {
    shelf.looseness += cupboard.wear * roughness
    return false
  }

  shelf.ticks_open += 1
  if shelf.ticks_open % time_to_fall != 0 { return false }
  shelf.stock -= 1
  true
}

pub fn Kitchen.slam(edit self, cupboard: Cupboard) {
  claim @door(cupboard) == :shut
  claim every shelf: Cupboard { @stock(shelf) == old @stock(shelf) }

  for edit shelf in @shelves {
    if shelf.stock > 0 { shelf.looseness += jolt }
  }

  @shut(cupboard)
}

// Closes a door without jolting the others.
pub fn Kitchen.shut(edit self, cupboard: Cupboard) {
  @shelves[Int(cupboard)] = Shelf { stock: @stock(cupboard) }
}

// No latch has worked any looser, and nothing has fallen out.
pub spec fn is_no_looser(before: Kitchen, now: Kitchen) -> Bool {
  every i, shelf in before.shelves {
    now.shelves[i].looseness <= max(0, shelf.looseness) and now.shelves[i].stock == shelf.stock
  }
}
