// Shares out berths among eggs. A berth is room for one egg, and suits any whose hatching window it
// covers. Here both are only spans of days, and are known by their positions.
import ./days { Span }

pub data Share {
  berth: Int?,
  // Every berth that suits this egg is needed, so that if it had none, no shuffle could free one.
  is_contested: Bool,
}

// The eggs' windows are in order of rank, and the berths in order of preference. An egg is chosen
// if it and those chosen before it can all have berths. Each then gets the first berth that still
// leaves one for the rest.
pub fn share_out(windows: [Span], berths: [Span]) -> List<Share> {
  claim result.size == windows.size

  var seating = Seating { windows, berths, holders: List.filled(berths.size, none) }

  // A berth that couldn't be freed for one egg can't be for a later one, so it isn't tried again.
  var needed = List.filled(berths.size, false)
  for egg in 0..windows.size {
    var tried = copy needed
    if seating.seat(egg, edit tried) is none { needed = tried }
  }

  var settled = List.filled(berths.size, false)
  for egg in 0..windows.size {
    held = seating.holders.find(egg) else continue
    seating.holders[held] = none
    var tried = copy settled
    settled[seating.seat(egg, edit tried) else panic("an egg can have its own berth back")] = true
  }

  List.filled_by(windows.size, egg => Share {
    berth: seating.holders.find(egg),
    is_contested: seating.next_berth(egg, needed, 0) is none,
  })
}

type Seating { windows: [Span], berths: [Span], holders: List<Int?> }

// The first berth, of those from `start` on, that suits the egg and hasn't been tried.
fn Seating.next_berth(self, egg: Int, tried: [Bool], start: Int) -> Int? {
  window = @windows[egg]
  for berth in start..@berths.size {
    if not tried[berth] and @berths[berth].covers(window) { return berth }
  }

  none
}

// Gives the egg the first berth that can be freed for it. Those in `tried` are left alone.
fn Seating.seat(edit self, egg: Int, edit tried: List<Bool>) -> Int? {
  while @next_berth(egg, tried, 0) is some(berth) {
    if @free(berth, edit tried) {
      @holders[berth] = egg
      return berth
    }
  }

  none
}

// A berth that the search has reached, and the step whose egg would move into it.
data Step { berth: Int, from: Int? }

// Frees a berth by moving its egg to another, and that one's to a third, until one is empty. If no
// such chain is found, nothing moves.
fn Seating.free(edit self, wanted: Int, edit tried: List<Bool>) -> Bool {
  tried[wanted] = true
  var steps: List<Step> = [Step { berth: wanted, from: none }], at = 0
  while steps.get(at) is some(step) {
    egg = @holders[step.berth] else {
      @move_along(steps, at)
      return true
    }

    var start = 0
    while @next_berth(egg, tried, start) is some(berth) {
      tried[berth] = true
      steps.push(Step { berth, from: at })
      start = berth + 1
    }

    at += 1
  }

  false
}

// Moves each egg of a chain on by one berth, beginning with the empty one at its end.
fn Seating.move_along(edit self, steps: [Step], end: Int) {
  var at = end
  while steps[at].from is some(from) {
    @holders.swap(steps[at].berth, steps[from].berth)
    at = from
  }
}
