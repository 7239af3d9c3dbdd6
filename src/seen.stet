// Drops the branches that can't lead to one of the best versions.
//
// Branches that reach the same state have the same choices ahead of them, and they arrive best
// first. So a branch is of no use if earlier ones have left at least as much room, and either one
// of them has its wording, or they have as many different wordings as there are versions to find.
import ./bytecode { Address, Setting }
import ./frames { Stack }
import ./layout { Pen }
import ./output { Output, Outputs }

// Pens with the same phase can be put in order of the room that they leave. Branches run in order
// of their cost, so it's those with as much of it still `unpaid` that arrive in order of their
// penalty.
pub data State {
  at: Address,
  setting: Setting,
  stack: Stack,
  phase: u32,
  open_width: Int,
  unpaid: Int,
}

pub data Arrival { pen: Pen, output: Output }

// Each state has the `count` wordings that have left the most room, roomiest first.
pub type Seen { pub readonly count: Int, arrivals: Map<State, List<Arrival>> } where count >= 1
  claim every _, arrivals in @arrivals { arrivals.size <= @count and are_roomiest_first(arrivals) }

spec fn are_roomiest_first(arrivals: [Arrival]) -> Bool {
  every j in 0..arrivals.size {
    every i in 0..j { arrivals[i].pen.is_no_further_than(arrivals[j].pen) }
  }
}

pub spec fn Seen.at(self, state: State) -> List<Arrival> { @arrivals.get(state) else [] }

pub fn Seen.new(count: Int) -> Seen {
  require count >= 1
  claim result.count == count and every state: State { result.at(state).size == 0 }

  Seen { count, arrivals: Map() }
}

// Returns whether a branch should carry on, and records it if so.
pub fn Seen.admit(
  edit self,
  state: State,
  pen: Pen,
  output: Output,
  outputs: Outputs,
  edit steps: Int,
) -> Bool {
  spec earlier = (old self).at(state)

  // A branch is dropped only for one that has its wording, or for as many as there are versions.
  claim if not result {
    earlier.size == @count and (every other in earlier { other.pen.is_no_further_than(pen) })
      or any other in earlier {
        other.pen.is_no_further_than(pen) and outputs.compare(other.output, output).is_same
      }
  }

  // Only the branches that carry on are recorded.
  claim every arrival in @at(state) {
    earlier.has(arrival) or (result and arrival == Arrival { pen, output })
  }

  claim every other: State { other == state or @at(other) == (old self).at(other) }
  claim @count == old @count
  claim steps >= old steps

  edit arrivals = @arrivals.get_or_insert(state, [])
  is_full = arrivals.size == @count
  if is_full and arrivals[arrivals.size - 1].pen.is_no_further_than(pen) { return false }

  // The budget has to limit the time even if very many versions are wanted.
  steps += arrivals.size / 16

  if find_same_wording(arrivals, output, outputs, edit steps) is some(at) {
    if arrivals[at].pen.is_no_further_than(pen) { return false }
    _ = arrivals.remove(at)
  } else if is_full {
    _ = arrivals.pop()
  }

  place = arrivals.partition_point(arrival => arrival.pen.is_no_further_than(pen))
  arrivals.insert(place, Arrival { pen, output })
  true
}

inline fn find_same_wording(
  arrivals: [Arrival],
  output: Output,
  outputs: Outputs,
  edit steps: Int,
) -> Int? {
  claim if result is some(at) {
    0 <= at < arrivals.size and outputs.compare(arrivals[at].output, output).is_same
  }

  for at, arrival in arrivals {
    comparison = outputs.compare(arrival.output, output)
    steps += comparison.steps
    if comparison.is_same { return at }
  }

  none
}
