// Makes sure, before any search, that nothing inside a kept part has to end a line.
import ./part { Part }

// A part that's kept together has a line break or a sized part somewhere inside it.
pub data BreakInKeptPart {}

BreakInKeptPart is Shown {
  fn text(self) -> Text {
    "a part that's kept together can't hold a line break or a sized part"
  }
}

// Whether a part is a line break or a sized part, or has one anywhere inside it.
spec fn has_break(part: Part) -> Bool {
  match part {
    :line_break | :sized(_, _) => true
    :sequence(parts) => any i in 0..parts.size { has_break(parts[i]) }
    :choice(alternatives) => any i in 0..alternatives.size { has_break(alternatives[i].0) }
    :breakable(inner) | :kept_together(inner) | :capitals(inner) => has_break(inner)
    :text(_) | :required(_) | :field(_, _) | :required_field(_) => false
  }
}

pub spec fn has_break_in_kept_part(part: Part) -> Bool {
  match part {
    :kept_together(inner) => has_break(inner)
    :sequence(parts) => any i in 0..parts.size { has_break_in_kept_part(parts[i]) }
    :choice(alternatives) => any i in 0..alternatives.size {
      has_break_in_kept_part(alternatives[i].0)
    }
    :sized(_, inner) | :breakable(inner) | :capitals(inner) => has_break_in_kept_part(inner)
    :text(_) | :required(_) | :field(_, _) | :required_field(_) | :line_break => false
  }
}

pub fn check(part: Part, is_kept: Bool = false) fails BreakInKeptPart {
  claim fails == if is_kept { has_break(part) } else { has_break_in_kept_part(part) }

  match part {
    :line_break | :sized(_, _) if is_kept => fail BreakInKeptPart {}
    :kept_together(inner) => check(inner, is_kept: true)
    :sequence(parts) => for inner in parts { check(inner, is_kept) }
    :choice(alternatives) => for (inner, _) in alternatives { check(inner, is_kept) }
    :sized(_, inner) | :breakable(inner) | :capitals(inner) => check(inner, is_kept)
    :text(_) | :required(_) | :field(_, _) | :required_field(_) | :line_break => {}
  }
}
