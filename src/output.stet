// What the branches have written. It's a tree in which each word points to the one before it, so a
// fork shares all of its parent's output by copying one number.
import ./words { Word, no_word }

// The last word that a branch wrote, which stands for all that it has written.
pub type Output = u32

pub const no_output: Output = 0

// `size` is a position in the program's type sizes.
pub data SetWord { word: Word, size: u32, starts_line: Bool }

// The hash covers the words and their sizes, from the first up to this one.
type Node { before: Output, hash: u32, set: SetWord }

// Only the running branch can refer to the nodes from `shared` on.
pub type Outputs { nodes: List<Node>, shared: Size = 1 }

pub fn Outputs.new() -> Outputs {
  blank = SetWord { word: no_word, size: 0, starts_line: false }
  Outputs { nodes: [Node { before: no_output, hash: 0, set: blank }] }
}

pub fn Outputs.append(edit self, before: Output, set: SetWord) -> Output {
  mixed = (@hash(before).rotate_left(13) ^ set.word ^ set.size.rotate_left(24)) *% 0x9e37_79b1
  @nodes.push(Node { before, hash: mixed, set })
  u32(@nodes.size - 1)
}

// Keeps all that's been written, because something other than the running branch now refers to it.
pub fn Outputs.share(edit self) { @shared = @nodes.size }

// Frees what a branch that has died wrote since it last shared its output.
pub fn Outputs.drop_unshared(edit self) { @nodes.truncate(@shared) }

// Outputs that have the same wording have the same hash.
pub fn Outputs.hash(self, output: Output) -> u32 { @nodes[output].hash }

// Whether two outputs have the same words in the same sizes, wherever their lines break. It reads
// back only as far as the fork that parted them, and each word costs a step.
pub fn Outputs.same_wording(self, first: Output, second: Output, edit steps: Int) -> Bool {
  var a = first, b = second
  while a != b {
    steps += 1
    if @nodes[a].set.word != @nodes[b].set.word or @nodes[a].set.size != @nodes[b].set.size {
      return false
    }

    (a, b) = (@nodes[a].before, @nodes[b].before)
  }

  true
}

// Returns an output's words, from the first to the last.
pub fn Outputs.list(self, output: Output) -> List<SetWord> {
  var words = List<SetWord>(), at = output
  while at != no_output {
    words.push(@nodes[at].set)
    at = @nodes[at].before
  }

  words.reverse()
  words
}
