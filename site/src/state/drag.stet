// The cut that's being dragged, if there is one. The page shows it where it's held, but nothing is
// saved until it's dropped.
import ../rules/days { Span }
import ../rules/egg { Egg, EggId }
import ../rules/moves { leeway }

// One of an egg's cuts, on its way from one day to another.
pub type Drag {
  pub readonly egg: EggId,
  pub readonly from: Int,
  pub readonly to: Int,
  // The days that it can be dragged to.
  allowed: Span,
  // The pointer that took it, and how many days right of the cut that was.
  pointer: Int,
  offset: F64,
}

pub var current: Drag? = none

// Takes the egg's cut on `day`, with a pointer that's at `time`, which is a day with its fraction.
// Returns false if another pointer has a cut already.
pub fn grab(pointer: Int, egg: Egg, day: Int, time: F64) -> Bool {
  if @current is some(held) and held.pointer != pointer { return false }
  allowed = leeway(egg, day) else panic("a cut has no leeway")
  @current = Drag { egg: egg.id, from: day, to: day, allowed, pointer, offset: time - F64(day) }
  true
}

pub fn follow(pointer: Int, egg: EggId, time: F64) {
  held = held_by(pointer, egg) else return
  to = (time - held.offset).round().to_int_clamped(held.allowed.first, held.allowed.last)
  if to != held.to { @current = Drag { ..held, to } }
}

// Ends the drag and returns it, if it's this pointer's.
pub fn let_go(pointer: Int, egg: EggId) -> Drag? {
  held = try held_by(pointer, egg)
  cancel()
  held
}

pub fn cancel() { @current = none }

// A drag follows just the pointer that took it, and only along its own egg's lane.
fn held_by(pointer: Int, egg: EggId) -> Drag? {
  if @current is some(held) and held.pointer == pointer and held.egg == egg { held } else { none }
}
