// The branches' stacks, which hold the settings that they're to go back to. A frame is never
// changed, and equal stacks are stored once. So forks share them, and two branches have the same
// stack exactly when they have the same number.
import ./bytecode { Setting }

// The top frame of a stack, which stands for all of it.
pub type Stack = u32

pub const empty_stack: Stack = 0

pub data Frame { below: Stack, setting: Setting }

// Most copy only ever pushes this one, so it's stack 1 without being stored.
const first_frame = Frame { below: empty_stack, setting: 0 }

pub type Frames {
  frames: Set<Frame>,
  pub readonly lists: ProofOnly<List<List<Setting>>>,  // These are each stack's settings.
}
  claim @lists.size == @frames.size + 2 and @lists[0] == [] and @lists[1] == [0]
  claim every i in 0..@frames.size {
    @frames.key_at(i).below < @lists.size
      and @lists[i + 2] == @lists[@frames.key_at(i).below] + [@frames.key_at(i).setting]
  }

pub spec fn Frames.holds(self, stack: Stack, settings: [Setting]) -> Bool {
  stack < @lists.size and @lists[stack] == settings
}

pub fn Frames.new() -> Frames { Frames { frames: Set(), lists: proof_only([[], [0]]) } }

pub fn Frames.push(edit self, frame: Frame) -> Stack {
  proved require frame.below < @lists.size
  claim (old @lists).is_prefix_of(@lists) and @holds(result, @lists[frame.below] + [frame.setting])

  if frame == first_frame { return 1 }
  if @frames.position(frame) is some(position) { return u32(position + 2) }
  @frames.add(frame)
  @lists = proof_only(@lists + [@lists[frame.below] + [frame.setting]])
  u32(@frames.size + 1)
}

pub fn Frames.top(self, stack: Stack) -> Frame {
  claim result.below < @lists.size and @holds(stack, @lists[result.below] + [result.setting])

  if stack == 1 { first_frame } else { @frames.key_at(Int(stack) - 2) }
}
