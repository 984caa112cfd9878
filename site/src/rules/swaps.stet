// One visit to a full foster nest, to put one egg in and carry another away.
import ./egg { EggId }
import ./journey { Place }
import ./moves { moved }
import ./season { Season }

// On `day`, `egg` goes to the pair `foster`, and `other` goes from their nest to `place`.
pub data Swap { egg: EggId, day: Int, foster: Int, other: EggId, place: Place }

pub fn swapped(season: Season, swap: Swap, today: Int) -> Season {
  cleared = moved(season, swap.other, :cut(swap.day, swap.place), today)
  moved(cleared, swap.egg, :settle(swap.day, :foster(swap.foster)), today)
}
