// The suggestion that the person is looking at.
import ./advice { suggest }
import ./bench
import ./offers { choose, worth_offering }
import ./saves
import ./steps { Step, steps_to }

pub live suggestions = suggest(bench.job)
pub live choices = worth_offering(@suggestions, bench.meter)
pub live chosen = choose(@choices, saves.picked, bench.meter)
pub live differs_from_drawing = @chosen is some(offer) and offer.rotor != bench.rotor

pub live to_do: List<Step> = match @chosen {
  some(offer) => steps_to(offer.rotor.holes, bench.job.last_measured(), bench.rotor.holes)
  none => []
}

// A suggestion is known by its number of changes.
pub fn pick(changes: Size) {
  if saves.confirm_up_to_date() { saves.save_pick(changes) }
}

// Returns whether it was drawn.
pub fn draw_chosen() -> ignorable Bool {
  offer = @chosen else return false
  bench.change(job => job.rotor = offer.rotor)
}
