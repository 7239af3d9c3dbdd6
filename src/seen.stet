// Drops the branches that can't lead to one of the best versions.
//
// Branches that reach the same state have the same choices ahead of them, and they arrive best
// first. So a branch is of no use if earlier ones have left at least as much room, and either one
// of them has its wording, or they have as many different wordings as there are versions to find.
import ./bytecode { Address, Setting }
import ./frames { Stack }
import ./layout { Pen }
import ./output { Output, Outputs }

// Pens with the same phase can be put in order of the room that they leave. Branches run in order
// of their cost, so it's those with as much of it still `unpaid` that arrive in order of their
// penalty.
pub data State {
  at: Address,
  setting: Setting,
  stack: Stack,
  phase: u32,
  open_width: Int,
  unpaid: Int,
}

type Arrival { pen: Pen, output: Output }

// Each state has the `count` wordings that have left the most room, roomiest first.
pub type Seen { count: Int, arrivals: Map<State, List<Arrival>> } where count >= 1

pub fn Seen.new(count: Int) -> Seen {
  require count >= 1

  Seen { count, arrivals: Map() }
}

// Returns whether a branch should carry on, and records it if so.
pub fn Seen.admit(
  edit self,
  state: State,
  pen: Pen,
  output: Output,
  outputs: Outputs,
  edit steps: Int,
) -> Bool {
  edit arrivals = @arrivals.get_or_insert(state, [])
  is_full = arrivals.size == @count
  if is_full and arrivals[arrivals.size - 1].pen.is_no_further_than(pen) { return false }

  // The budget has to limit the time even if very many versions are wanted.
  steps += arrivals.size / 16

  twin = arrivals.find_where(arrival => outputs.same_wording(arrival.output, output, edit steps))

  if twin is some(at) {
    if arrivals[at].pen.is_no_further_than(pen) { return false }
    _ = arrivals.remove(at)
  } else if is_full {
    _ = arrivals.pop()
  }

  place = arrivals.partition_point(arrival => arrival.pen.is_no_further_than(pen))
  arrivals.insert(place, Arrival { pen, output })
  true
}
