// The season that's on the screen, and all that follows from it.
import locale
import ../rules/example { example_season }
import ../rules/projection { all_eggs }

pub var today = local_day()

pub live season = example_season(@today)
pub live eggs = all_eggs(@season)

// The page may be left open in a hatchery for weeks.
task follow_the_date {
  loop {
    await sleep(1m)
    @today = local_day()
  }
}

fn local_day() -> Int {
  locale.local_date(Clock.now())?.day_number() else panic("the clock is outside the calendar")
}
