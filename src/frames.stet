// The branches' stacks. A frame is never changed, and equal stacks are stored once. So forks share
// them, and two branches have the same stack exactly when they have the same number.
import ./bytecode { Address }

// The top frame of a stack, which stands for all of it.
pub type Stack = u32

// It has no frame below it, so no push gives it again.
pub const first_stack: Stack = 0

// `size` is a position in the program's type sizes. Only a call's frame has a return address.
pub data Frame { below: Stack, size: u32, return_to: Address = 0 }

pub type Frames { frames: Set<Frame> }

pub fn Frames.new() -> Frames {
  Frames { frames: Set.of([Frame { below: u32.max_value(), size: 0 }]) }
}

pub fn Frames.push(edit self, frame: Frame) -> Stack {
  if @frames.position(frame) is some(stack) { return u32(stack) }
  @frames.add(frame)
  u32(@frames.size - 1)
}

pub fn Frames.top(self, stack: Stack) -> Frame { @frames.key_at(stack) }
