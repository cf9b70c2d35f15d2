// What the suspects remember about each other, from tonight and from earlier nights.
import ./clues { Seat }
import ./scene { Event, Scene }

// Adds up the events that match. Each night that passes halves what they count for.
fn remembered(scene: Scene, matches: fn(Event) -> Bool) -> F64 {
  var earlier = 0.0
  for night in scene.past { earlier = (earlier + F64(night.events.count(matches))) / 2.0 }
  earlier + F64(scene.events.count(matches))
}

// Returns how sore the victim is at this suspect, from 0 to 1.
pub fn grudge(scene: Scene, victim: Seat, suspect: Seat) -> F64 {
  betrayals = remembered(scene, event => event.is_betrayal(suspect, victim))
  1.0 - 0.3.pow(betrayals)
}

// Returns the chance that the table gives this suspect of keeping a pact, or a paid silence.
pub fn trust(scene: Scene, suspect: Seat) -> F64 {
  0.85 * 0.1.pow(remembered(scene, event => event.is_broken_word(suspect)))
}

// Returns how far the table believes this suspect's threats, from 0 to 1.
pub fn credibility(scene: Scene, suspect: Seat) -> F64 {
  0.2.pow(remembered(scene, event => event.is_bluff(suspect)))
}
