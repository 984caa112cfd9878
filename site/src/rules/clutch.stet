// A clutch on the calendar, and when it counts as removed.
import ./egg { Egg }

// `number` counts from 0. A clutch is projected until its first egg has been entered.
pub data Clutch { key number: Size, is_projected: Bool, eggs: List<Egg> } where eggs.size > 0

// The day from which this clutch stays out of the parents' nest. It's none if an egg may hatch
// there, since they would then have a chick to rear, and wouldn't lay again.
pub fn Clutch.removed_on(self) -> Int? {
  claim (result is none) == any egg in @eggs { egg.may_hatch_in(:parents) }
  claim if result is some(removed) {
    every egg in @eggs {
      every day: Int { day < removed or egg.place_on(day) != :parents }
    }
  }

  claim if result is some(removed) {
    any egg in @eggs { egg.laid == removed or egg.place_on(removed - 1) == :parents }
  }

  // A nest doesn't stay empty until the last egg has been laid, even if each goes as it comes.
  claim if result is some(removed) {
    every egg in @eggs { egg.laid <= removed }
  }

  if @eggs.any(egg => egg.may_hatch_in(:parents)) { return none }
  @gone_on()
}

// The day from which every egg has been laid, and none is under the parents again. It's inline so
// that each caller's bounds show that the day can't overflow.
pub inline fn Clutch.gone_on(self) -> Int {
  @eggs.map(leaves_parents_on).max() else panic("a clutch is never empty")
}

// Whether an egg that's still in its shell on `day` may hatch under the parents.
pub fn Clutch.may_hatch_at_home_from(self, day: Int) -> Bool {
  @eggs.any(egg => day <= egg.life().last and egg.may_hatch_in(:parents))
}

fn leaves_parents_on(egg: Egg) -> Int {
  claim every day: Int { day < result or egg.place_on(day) != :parents }
  claim egg.laid <= result
  claim result == egg.laid or egg.place_on(result - 1) == :parents

  for day in reverse egg.laid..=egg.life().last {
    if egg.place_on(day) == :parents { return day + 1 }
  }

  egg.laid
}
