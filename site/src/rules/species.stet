// The timings that the whole calendar is worked out from.

pub const largest_clutch = 20

pub type Days = Int where 1 <= it <= 120, "Enter a number of days from 1 to 120."
pub type ClutchSize = Int where 1 <= it <= largest_clutch, "Enter a number of eggs from 1 to 20."
pub type Clutches = Int where 1 <= it <= 8, "Enter a number of clutches from 1 to 8."
pub type LayingGap = Int where 1 <= it <= 45, "Enter a number of days from 1 to 45."

pub data Species {
  name: Text,
  // An egg hatches at an age from `shortest_incubation` to `longest_incubation`.
  shortest_incubation: Days,
  longest_incubation: Days,
  clutch_size: ClutchSize,
  days_between_eggs: LayingGap,
  // The wait from an emptied nest to the first egg of the next clutch.
  days_to_lay_again: Days,
  most_clutches: Clutches,
  days_in_pen: Days,
}
  where shortest_incubation <= longest_incubation,
    "The shortest incubation can’t be more than the longest."

// These are rough figures to start from. A program has better ones for its own birds.
pub const whooping_crane = Species {
  name: "Whooping crane",
  shortest_incubation: 29,
  longest_incubation: 32,
  clutch_size: 2,
  days_between_eggs: 3,
  days_to_lay_again: 14,
  most_clutches: 3,
  days_in_pen: 21,
}

pub const presets: List<Species> = [
  whooping_crane,
  Species {
    name: "Black robin",
    shortest_incubation: 17,
    longest_incubation: 19,
    clutch_size: 2,
    days_between_eggs: 1,
    days_to_lay_again: 10,
    most_clutches: 3,
    days_in_pen: 25,
  },
  Species {
    name: "Black stilt (kakī)",
    shortest_incubation: 24,
    longest_incubation: 26,
    clutch_size: 4,
    days_between_eggs: 1,
    days_to_lay_again: 10,
    most_clutches: 4,
    days_in_pen: 35,
  },
  Species {
    name: "California condor",
    shortest_incubation: 54,
    longest_incubation: 58,
    clutch_size: 1,
    days_between_eggs: 1,
    days_to_lay_again: 30,
    most_clutches: 3,
    days_in_pen: 30,
  },
  Species {
    name: "Peregrine falcon",
    shortest_incubation: 31,
    longest_incubation: 35,
    clutch_size: 4,
    days_between_eggs: 2,
    days_to_lay_again: 14,
    most_clutches: 2,
    days_in_pen: 21,
  },
]
