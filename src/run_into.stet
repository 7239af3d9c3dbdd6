// Makes sure, before any search, that no way of making the choices runs into required wording, as
// "2 pizzas" would run into "Only £5".
import ./draft { Picks, Piece, draft }
import ./layout { TypeSize }
import ./letters { begins_with_letter_or_digit, ends_with_letter_or_digit }
import ./part { Part }
import ./required { Wording, is_marked_as }

// Some way of making the choices puts a letter or a digit against one that begins or ends this
// required wording.
pub data RunInto { wording: Wording }

RunInto is Shown {
  fn text(self) -> Text {
    match @wording {
      :text(text) => "a letter, a digit or a field can run into the required wording \"{text}\""
      :field(name) => "a letter, a digit or a field can run into the required field \"{name}\""
    }
  }
}

// Details aren't known yet, so a field counts as beginning and ending with a letter.
fn begins_in_word(part: Part) -> Bool {
  match part {
    :text(text) | :required(text) => begins_with_letter_or_digit(text)
    else => part is :field(_, _) | :required_field(_)
  }
}

fn ends_in_word(part: Part) -> Bool {
  match part {
    :text(text) | :required(text) => ends_with_letter_or_digit(text)
    else => part is :field(_, _) | :required_field(_)
  }
}

spec fn is_empty(part: Part) -> Bool { (part is :text(text) | :required(text)) and text.size == 0 }

// Whether two of a draft's pieces meet in letters or digits, with only empty ones between them.
spec fn run_together(pieces: [Piece], first: Int, second: Int) -> Bool {
  0 <= first < second < pieces.size
    and ends_in_word(pieces[first].part)
    and begins_in_word(pieces[second].part)
    and every between in first + 1..second { is_empty(pieces[between].part) }
}

spec fn is_run_into(wording: Wording, pieces: [Piece]) -> Bool {
  any second in 0..pieces.size {
    any first in 0..second {
      run_together(pieces, first, second)
        and (is_marked_as(pieces[first].part, wording)
          or is_marked_as(pieces[second].part, wording))
    }
  }
}

pub spec fn may_run_into(part: Part, wording: Wording, size: TypeSize) -> Bool {
  any picks: Picks { is_run_into(wording, draft(part, picks, size)) }
}
