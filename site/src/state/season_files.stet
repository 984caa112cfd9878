// A season as a file, to keep or to pass to another keeper.
import browser
import json
import time { Date }
import widgets/dialog
import widgets/toasts
import ../rules/example { example_season }
import ../rules/season { Season }
import ../rules/soundness { read_season, verified }
import ./planner
import ./selection

pub fn download() {
  name = "season-{Date.from_day_number(planner.today)}.json"
  Files.download(File([json.encode(planner.saved)], name))
}

pub action open(file: File) {
  queue if running

  if await Files.read_text(file) is some(text) and read_season(text) is some(season) {
    await replace_with(season)
  } else {
    toasts.show("That file isn’t a season that this page can read.", kind: :error)
  }
}

pub action open_example() {
  skip if running

  await replace_with(example_season(planner.today))
}

fn replace_with(season: Season) {
  is_agreed = planner.is_untouched
    or await dialog.confirm(
      "Replace the season that’s open?",
      detail: "To keep it, download it first.",
      accept: "Replace it",
      is_destructive: true,
    )

  if not is_agreed { return }
  selection.clear()
  planner.enter(verified(season)) catch _ { panic("this season was already verified") }
}
