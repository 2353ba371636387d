// What the player is looking at. Only the plan can show the past, so leaving it is a return to the
// present.
import ./game { Year }

pub type Viewpoint = garden | plan | past(year: Year)

// The plan of the spring that's `by` years on from this one, going no farther than either end.
pub fn Viewpoint.stepped(self, by: Int, present: Year) -> Viewpoint {
  claim if result is :past(year) { year < present }
  claim (result == :garden) == (self == :garden)

  year = match self {
    :garden => return :garden
    :plan => present + by
    :past(shown) => shown + by
  }

  if max(year, 0) < present { :past(max(year, 0)) } else { :plan }
}

expect Viewpoint.plan.stepped(-1, 7) == :past(6) and Viewpoint.past(6).stepped(1, 7) == :plan
expect Viewpoint.past(0).stepped(-1, 7) == :past(0) and Viewpoint.plan.stepped(1, 7) == :plan
expect Viewpoint.plan.stepped(-1, 0) == :plan
