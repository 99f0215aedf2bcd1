// Where a tour has got to.
import icons { Icon }
import ../rules/roads { passes_in_tour }
import ../rules/tour { Tour, marks_to_end }

// It's shown while driving.
pub view TourPlate(tour: Tour) {
  <p class="tour-plate">
    "Tour {tour.number} · Pass {tour.outcomes.size + 1} of {passes_in_tour} · Marks"
    <Marks count={tour.marks()}/>
  </p>
}

pub view Marks(count: Int) {
  <span class="marks" role="img" aria-label={count.with_noun("black mark", "black marks")}>
    for i in 0..max(count, marks_to_end) {
      <span class.black={i < count}>
        if i < count { <Icon name={icons.x}/> }
      </span>
    }
  </span>
}
