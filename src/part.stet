// An advertisement's copy as head office describes it, before it's compiled.
import ./abbreviation { Abbreviation }
import ./layout { TypeSize }
import ./letters { as_printed }

// The limit keeps a branch's total within an Int, whatever the budget.
pub type Penalty = Int where 0 <= it <= 1_000_000_000

pub type Part =
  | text(Text)
  | required(Text)
  | field(Text, List<Abbreviation>)
  | required_field(Text)
  | line_break
  | sequence(List<Part>)
  | choice(List<(Part, Penalty)>)
  | sized(List<(TypeSize, Penalty)>, Part)
  | breakable(Part)
  | kept_together(Part)
  | capitals(Part)

// Returns the part's own wording as it's printed, which leaves out any detail or inner part.
// Required wording has to be unchanged, so capitals don't reach it.
pub fn Part.printed(self, in_capitals: Bool) -> Text {
  match self {
    :text(text) => as_printed(text, in_capitals)
    :required(text) => text
    else => ""
  }
}
