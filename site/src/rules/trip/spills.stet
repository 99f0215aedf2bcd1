// The cupboards on a trip, and who's hit by what falls out of them.
part of trip

pub fn Trip.slam(edit self, cupboard: Cupboard) {
  claim identical(self, Trip { ..old self, kitchen: @kitchen })
  claim if old @is_at_top() { has_cost_nothing(old self, self) }

  if @is_at_top() { @kitchen.shut(cupboard) } else { @kitchen.slam(cupboard) }
}

// Whatever falls out goes through the back door, and hits the first in line if they've caught up.
fn Trip.shake_cupboards(edit self) {
  claim identical(@traffic, old @traffic) and @waved == old @waved
  claim has_honked_as_due(old self, self)

  if @van.is_stopped() { return }

  roughness = if @leg().surface == :cobbles { 4 } else { 1 }
  for cupboard in Cupboard.all {
    if not @kitchen.shake(cupboard, roughness) { continue }
    @events.push(:spilled(cupboard))
    if @traffic.line.first() is some(first)
        and first.behind < 12 * meter
        and not @is_overtaking(first.number) {
      _ = @annoy(first.number, :pelting(cupboard))
    }
  }
}
