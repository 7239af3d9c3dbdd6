// The branches' stacks, which hold the settings that they're to go back to. A frame is never
// changed, and equal stacks are stored once. So forks share them, and two branches have the same
// stack exactly when they have the same number.
import ./bytecode { Setting }

// The top frame of a stack, which stands for all of it.
pub type Stack = u32

pub const empty_stack: Stack = 0

pub data Frame { below: Stack, setting: Setting }

// Most copy only ever pushes this one, so it's stack 1 without being stored.
const first_frame = Frame { below: empty_stack, setting: 0 }

pub type Frames { frames: Set<Frame> }

pub fn Frames.new() -> Frames { Frames { frames: Set() } }

pub fn Frames.push(edit self, frame: Frame) -> Stack {
  if frame == first_frame { return 1 }
  if @frames.position(frame) is some(position) { return u32(position + 2) }
  @frames.add(frame)
  u32(@frames.size + 1)
}

pub fn Frames.top(self, stack: Stack) -> Frame {
  if stack == 1 { first_frame } else { @frames.key_at(Int(stack) - 2) }
}
