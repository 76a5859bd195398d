// How many birds may walk at once, as the user gives it and as a number.
import ./huddle { BirdCount }

const birds_per_walker = 25

// The most birds that may walk at once.
pub type WalkerLimit = Int where 1 <= it <= 100

pub const default_walker_limit: WalkerLimit = 1

// What the user gave for --walkers.
pub type Walkers = auto | up_to(WalkerLimit)

pub Walkers is Shown {
  fn text(self) -> Text {
    match self {
      :auto => "auto"
      :up_to(limit) => "{limit}"
    }
  }
}

pub Walkers is FromText {
  misfit = "must be a whole number from 1 to 100, or auto"

  fn read(text: Str) -> Walkers? {
    if text == "auto" { return :auto }
    :up_to(try WalkerLimit.of(try text.to_int()))
  }
}

pub fn Walkers.limit(self, birds: BirdCount) -> WalkerLimit {
  // The fewest that make one for every 25 birds, unless that's over 100.
  claim if self is :auto {
    25 * (result - 1) < birds and (birds <= 25 * result or result == 100)
  }

  claim if self is :up_to(limit) { result == limit }

  match self {
    :auto => min(birds.ceil_div(birds_per_walker), 100)
    :up_to(limit) => limit
  }
}

expect [1, 25, 26, 500, 2475, 2476, 2501, 10_000].map(birds => Walkers.auto.limit(birds))
  == [1, 1, 2, 20, 99, 100, 100, 100]
