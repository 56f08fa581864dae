// The piece that the person has picked up, and the hole that they're aiming it at.
import widgets/toasts
import ./bench
import ./placing { Held, Promise, is_in_reach, placed, promises }
import ./rotor { Slot }

pub var held: Held? = none
pub var aimed: Size? = none

// The holes as they'd be if the weight were put down now.
pub live preview: List<Slot>? = match (@held, @aimed) {
  (some(held), some(hole)) => try_out(held, hole)
  else => none
}

pub live shown_holes = @preview else bench.rotor.holes

pub live hints: List<Promise> = match (@held, bench.response) {
  (some(held), some(response)) if is_in_reach(bench.rotor, held) =>
    promises(bench.rotor, held, response)
  else => []
}

// Undo, or another tab, may have moved the piece.
task let_go_after_a_change {
  restart on bench.rotor

  let_go()
}

fn try_out(what: Held, hole: Size) -> List<Slot>? {
  if what.piece is :blocked or what.from == hole { return none }
  if not is_in_reach(bench.rotor, what) or hole >= bench.rotor.holes.size { return none }
  next = placed(bench.rotor, what, hole) catch _ { return none }
  next.holes
}

pub fn pick_up(what: Held) { @held = what }

pub fn let_go() { @held = none }

pub fn aim(hole: Size?) { @aimed = hole }

// Pressing the same bin again puts the piece back.
pub fn press_bin(piece: Slot) {
  pressed = Held { piece }
  @held = if @held == pressed { none } else { pressed }
}

pub fn press_hole(hole: Size) {
  if @held is not none { return put_in(hole) }
  match bench.rotor.holes[hole] {
    :empty => toasts.show("Pick up a weight from the tray first.")
    :trial => explain_trial()
    else => @held = Held { piece: bench.rotor.holes[hole], from: hole }
  }
}

// If the hole refuses the piece, it stays in the hand.
pub fn put_in(hole: Size) {
  what = @held else return
  if bench.change(job => job.rotor = placed(job.rotor, what, hole)) { let_go() }
}

pub fn put_away() {
  if @held?.from is some(hole) { empty_hole(hole) }
  let_go()
}

pub fn empty_hole(hole: Size) {
  if bench.rotor.holes[hole] is :trial { return explain_trial() }
  bench.change(job => job.rotor.clear(hole))
}

fn explain_trial() {
  toasts.show("The trial weight stays on. To take it off, choose “Comes off” under Trial run.")
}
