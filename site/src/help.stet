// What a hint or Sonar costs a dive, and when the page says "Unaided" or "Helped".
import ./logbook { Stars }

// Help that's `afterward` came once the fish was out, in a later dive that Undo has taken back.
// It leaves the finish as it was, but counts as soon as the fish is back in the reef.
pub type Help = unhelped | afterward | helped

pub fn Help.after_hint_or_sonar(self, is_out: Bool) -> Help {
  if is_out and self != :helped { :afterward } else { :helped }
}

// `given_up` is the help of the dive that an undone Restart gave up, and `is_out` is true if that
// dive was over. Any help from since then counts as if that dive had asked for it.
pub fn Help.after_undo(self, given_up: Help, is_out: Bool) -> Help {
  if self == :unhelped and given_up == :unhelped { return :unhelped }
  given_up.after_hint_or_sonar(is_out)
}

// The card shows "Unaided", and the panel shows "Helped". A dive never has both.
pub type Mark = unmarked | unaided | helped

// The card, the panel and the saved badges all go by this. A dive has no stars until it's out.
pub table mark_for(help: Help, stars: Stars, reef_has_badge: Bool) -> Mark {
  :unhelped  | 3 | _    => :unaided
  :unhelped  | _ | _    => :unmarked

  // A helped finish from before there were badges, once it was saved again, can look as if its help
  // only came afterward. So that's only believed if the reef did get its badge.
  :afterward | 3 | true => :unaided
  _          | _ | _    => :helped
}

// "Unaided" takes three stars and no help in the reef, and a dive with no help needs nothing more.
// Any help is shown, unless it's beside that badge.
pub proof fn marks_are_earned(help: Help, stars: Stars, reef_has_badge: Bool) {
  spec mark = mark_for(help, stars, reef_has_badge)
  claim if mark == :unaided { stars == 3 and help != :helped }
  claim if help == :unhelped { (mark == :unaided) == (stars == 3) }
  claim (mark == :helped) == (help != :unhelped and mark != :unaided)
}
