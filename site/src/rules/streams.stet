// A seed has many streams of random numbers, and each thing that's dealt from it has its own.
import random { Rng }
import ./levels { RoundIndex, round_count }

pub type Stream = round(RoundIndex) | practice | grass

pub fn Stream.rng(self, seed: Int) -> Rng { random.stream(seed, @number()) }

// A link or a kept evening has only its beach, so changing a round's number changes its birds.
fn Stream.number(self) -> Int {
  match self {
    :round(index) => index
    :practice => round_count
    :grass => round_count + 1
  }
}

// So a practice whose seed is a beach's number doesn't deal that beach's birds again, and a tuft
// owes nothing to the draw of the hurt bird.
pub proof fn streams_differ(one: Stream, other: Stream) {
  claim if one != other { one.number() != other.number() }
}
