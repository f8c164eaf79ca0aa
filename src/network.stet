// The simulated network, which delays, drops and repeats packets. Unequal delays reorder them.
import random

// Time is counted in ticks. A user's numbers are bounded so that the clock can't overflow.
pub type Ticks = Int where 0 <= it <= 1_000_000_000

// It stops short of 100, since a network that dropped everything would never let a run end.
pub type Percent = Int where 0 <= it <= 99

pub data Delay { shortest: Ticks, longest: Ticks } where shortest <= longest

pub data Network {
  delay: Delay = Delay { shortest: 1, longest: 5 },
  loss: Percent = 0,
  repeat: Percent = 0,
}

// Returns the delay of each copy of a packet that gets through.
pub fn Network.carry(self, edit rng: random.Rng) -> List<Int> {
  if rng.below(100) < @loss { return [] }
  copies = if rng.below(100) < @repeat { 2 } else { 1 }
  List.filled_by(copies, _ => rng.between(@delay.shortest, @delay.longest))
}

// How long a sender waits for a receipt. It's longer than any round trip.
pub fn Network.resend_interval(self) -> Int { 2 * @delay.longest + 1 }

test "packets are dropped, repeated and delayed about as often as was asked" {
  network = Network { delay: Delay { shortest: 2, longest: 4 }, loss: 20, repeat: 50 }
  var rng = random.new(1)
  fates = List.filled_by(10_000, _ => network.carry(edit rng))
  expect 1800 < fates.count(fate => fate.size == 0) < 2200
  expect 3800 < fates.count(fate => fate.size == 2) < 4200
  expect Set.of(fates.flat_map(fate => fate)) == Set.of([2, 3, 4])
}
