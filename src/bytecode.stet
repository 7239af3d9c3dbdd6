// The machine's instructions, and a program of them.
import ./abbreviation { Abbreviation }
import ./font { Font, MissingGlyph }
import ./layout { TypeSize }
import ./part { Penalty }
import ./words { Word, Words }

pub type Address = u32

// A branch holds its last word open, since the next instruction may add to it. The word is set on a
// line when something ends it, and the branch dies if it doesn't fit.
pub type Op =
  | word(Word)          // Ends the open word, and opens this one.
  | join(Word)          // Adds to the open word.
  | space               // Ends the open word.
  | line_break          // Ends the open word and the line.
  | fork(Address, u32)  // Starts a branch there at this extra penalty. It loses ties to this one.
  | pay(u32)            // Adds to this branch's penalty, and lets any that's now cheaper go first.
  | jump(Address)       // Carries on there.
  | enter(u32)          // Pushes a frame with this type size. The line has to have been ended.
  | leave               // Pops that frame. The line has to have been ended again.
  | call(u32)           // Pushes a frame, and runs the routine for the field at this position.
  | finish              // Pops that frame, and carries on after the call.
  | merge               // Drops this branch if better ones have been here.
  | accept              // What this branch has set is a version.

pub data Field { name: Text, abbreviations: List<Abbreviation> = [] }

// A program starts at address 0, in the first of its type sizes.
pub data Program {
  code: List<Op>,
  words: Words,
  sizes: Set<TypeSize>,
  font: Font,
  gap_width: Size,
  fields: Set<Field> = Set(),
  routines: List<Address> = [],  // There's one for each field, once they've been filled in.
}

pub fn Program.new(take font: Font, size: TypeSize) -> Program fails MissingGlyph {
  gap_width = font.measure(" ")
  Program { code: [], words: Words.new(), sizes: Set.of([size]), font, gap_width }
}

// Returns the address that the next instruction will have.
pub fn Program.here(self) -> Address { u32(@code.size) }

// Adds the instructions that write a text. Any run of ASCII white space is one gap between words.
pub fn Program.write(edit self, text: Str) fails MissingGlyph {
  var is_joined = text.bytes.first() is some(first) and not first.is_space()
  for spelling in text.words() {
    word = @words.add(spelling, @font)
    @code.push(if is_joined { :join(word) } else { :word(word) })
    is_joined = false
  }

  if text.bytes.last() is some(last) and last.is_space() { @code.push(:space) }
}

// Adds the instruction that enters a type size.
pub fn Program.enter(edit self, size: TypeSize) {
  @sizes.add(size)
  @code.push(:enter(u32(@sizes.position(size) else panic("the size was just added"))))
}

// Adds the instruction that writes a field.
pub fn Program.call(edit self, field: Field) {
  @fields.add(field)
  @code.push(:call(u32(@fields.position(field) else panic("the field was just added"))))
}

// Adds the instructions that fork at a choice. The first alternative follows them. Returns the
// address of each other alternative's fork, which has to be aimed at its code.
pub fn Program.begin_choice(edit self, penalties: [Penalty]) -> List<Address> {
  require not penalties.is_empty()

  @code.push(:merge)

  // A fork wins ties against those that its branch made earlier, so the last goes first.
  var forks = List<Address>()
  for penalty in reverse penalties[1..] {
    forks.push(@here())
    @code.push(:fork(0, u32(penalty)))
  }

  if penalties[0] > 0 { @code.push(:pay(u32(penalties[0]))) }
  forks.reverse()
  forks
}

// Adds a jump that has yet to be aimed, and returns its address.
pub fn Program.jump_forward(edit self) -> Address {
  at = @here()
  @code.push(:jump(0))
  at
}

// Sets where the fork or the jump at an address leads.
pub fn Program.aim(edit self, at: Address, target: Address) {
  @code[at] = match @code[at] {
    :fork(_, penalty) => :fork(target, penalty)
    :jump(_) => :jump(target)
    else => panic("only a fork or a jump is aimed")
  }
}
