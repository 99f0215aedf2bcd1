// The player's best results, which are kept between visits.
import json { Json }
import ./route { Classic }
import ./score { Sticker }

pub data Entry { best: Int, stickers: List<Sticker> }
pub Entry is Json

// The entries are kept under their passes' ids.
pub data Logbook { entries: Map<Text, Entry> = Map() }
pub Logbook is Json

pub fn Logbook.entry(self, pass: Classic) -> Entry? { @entries.get(pass.id) }

pub fn Logbook.record(edit self, pass: Classic, points: Int, earned: [Sticker]) {
  // The pass keeps its best score and every sticker ever earned on it, and gets nothing else.
  spec before = old @entry(pass)
  claim @entry(pass) is some(entry) and entry.best == max(before?.best else points, points)
  claim @entry(pass) is some(entry) and every sticker: Sticker {
    entry.stickers.has(sticker)
      == (earned.has(sticker) or (before?.stickers.has(sticker) else false))
  }

  claim every other: Classic { other == pass or @entry(other) == old @entry(other) }

  @entries[pass.id] =
    improved(@entry(pass) else Entry { best: points, stickers: [] }, points, earned)
}

fn improved(entry: Entry, points: Int, earned: [Sticker]) -> Entry {
  Entry {
    best: max(entry.best, points),
    stickers: entry.stickers + earned.filter(sticker => not entry.stickers.has(sticker)),
  }
}

test "the best score and every sticker are kept, for each pass by itself" {
  var logbook = Logbook {}
  logbook.record(:larch, 900, [:daylight])
  logbook.record(:larch, -20, [:daylight, :intact])
  expect logbook.entry(:larch) == Entry { best: 900, stickers: [:daylight, :intact] }
  expect logbook.entry(:cowbell) is none
}

test "a saved logbook has the three passes as meadow, forest and glacier" {
  var logbook = Logbook {}
  for pass in Classic.all { logbook.record(pass, pass.route().drivers, []) }
  expect logbook.entries.map((id, entry) => "{id} {entry.best}")
    == ["meadow 10", "forest 16", "glacier 22"]
}
