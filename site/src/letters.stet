// The notes that the neighbors push through the door.
import ./rules/calendar { Week, weeks_in_year }
import ./rules/gardens { Neighbor }
import ./rules/network { Network }
import ./rules/verdict { shoots_next_door }

pub data Letter { key from: Neighbor, text: Text, is_complaint: Bool }

pub table name_of(neighbor: Neighbor) -> Str {
  :west  => "Mrs. Okafor, to the west"
  :north => "Colonel Pym, to the north"
  :east  => "Dr. Lindqvist, to the east"
}

// Each grows less polite with every spring that brings shoots.
table complaint(neighbor: Neighbor, springs: Int) -> Str {
  :west  | 1 => "Something odd is coming up in my cabbages. Is it asparagus?"
  :west  | 2 => "It is not asparagus."
  :west  | 3 => "I've made soup of them. Please don't take that as a request."
  :west  | _ => "We have had bamboo for supper every night since April."
  :north | 1 => "A foreign object has deflected my croquet ball. Yours, I believe."
  :north | 2 => "Your plant has taken the second hoop. I consider this an incursion."
  :north | 3 => "That's two mower blades. The bill is enclosed."
  :north | _ => "All further letters will come from my lawyer."
  :east  | 1 => "A shoot in the gravel. I am trying to see it as a lesson."
  :east  | 2 => "I have raked around them. It was not calming."
  :east  | 3 => "I used to meditate out here."
  :east  | _ => "I have planted mint along our fence. You'll understand in time."
}

table peace_offering(neighbor: Neighbor) -> Str {
  :west  => "Nothing but cabbages this spring! I've left one on your step."
  :north => "The enemy appears to have withdrawn. Good show."
  :east  => "The gravel is still. Thank you."
}

// A neighbor who has never had a shoot has nothing to say.
pub fn letters_in(network: Network, spring: Week) -> List<Letter> {
  Neighbor.all.filter_map(from => {
    shoots = shoots_next_door(network, from, spring)
    is_complaint = (try shoots.last()).sprouted > spring - weeks_in_year
    springs = Set.of(shoots.map(cane => cane.sprouted.floor_div(weeks_in_year))).size
    Letter {
      from,
      text: if is_complaint { complaint(from, springs) } else { peace_offering(from) },
      is_complaint,
    }
  })
}
