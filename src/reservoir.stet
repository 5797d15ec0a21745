// Holds what a search finds, or a random sample of it if there isn't room for all.
import random { Rng }

// If `room` is none, everything is kept. `offered` is only for claims.
pub type Reservoir {
  pub readonly room: Int?,
  pub readonly kept: List<List<Int>> = [],
  pub readonly dropped: Size = 0,
  pub readonly offered: ProofOnly<List<List<Int>>> = proof_only([]),
  rng: Rng,
}
  claim if @room is some(most) { @kept.size <= most }
  claim if @dropped == 0 { @kept == @offered } else { @kept.size == @room }
  claim every values: List<Int> { @kept.count_of(values) <= @offered.count_of(values) }

pub fn Reservoir.new(room: Int?, seed: u64) -> Reservoir {
  require (room else 0) >= 0
  claim result.room == room and result.offered.is_empty()

  Reservoir { room, rng: random.new(seed) }
}

// Each combination that has been offered is as likely to be kept as any other.
pub fn Reservoir.offer(edit self, values: [Int]) {
  claim @room == old @room
  claim every other: List<Int> {
    @offered.count_of(other) == (old @offered).count_of(other) + Int(other == values)
  }

  @offered = proof_only(@offered + [values])
  if @kept.size != @room {
    @kept.push(values)
    return
  }

  @dropped += 1
  at = @rng.below(@kept.size + @dropped)
  if at < @kept.size { @kept[at] = values }
}

pub fn Reservoir.into_kept(take self) -> List<List<Int>> { take @kept }
