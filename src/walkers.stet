// How many birds may walk at once, as the user gives it and as a number.
import ./huddle { BirdCount }
import ./run { WalkerCount }

const birds_per_walker = 25

pub type Walkers = auto | up_to(WalkerCount)

pub Walkers is Shown {
  fn text(self) -> Text {
    match self {
      :auto => "auto"
      :up_to(count) => "{count}"
    }
  }
}

pub Walkers is FromText {
  misfit = "must be a whole number from 1 to 100, or auto"

  fn read(text: Str) -> Walkers? {
    if text == "auto" { return :auto }
    :up_to(try WalkerCount.of(try text.to_int()))
  }
}

pub fn Walkers.limit(self, birds: BirdCount) -> WalkerCount {
  // The fewest that make one for every 25 birds, unless that's over 100.
  claim if self is :auto {
    25 * (result - 1) < birds and (birds <= 25 * result or result == 100)
  }

  claim if self is :up_to(count) { result == count }

  match self {
    :auto => min(birds.ceil_div(birds_per_walker), 100)
    :up_to(count) => count
  }
}

expect [1, 25, 26, 500, 2475, 2476, 2501, 10_000].map(birds => Walkers.auto.limit(birds))
  == [1, 1, 2, 20, 99, 100, 100, 100]
