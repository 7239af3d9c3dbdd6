// Makes sure, before any search, that no way of making the choices runs into required wording, as
// "2 pizzas" would run into "Only £5".
part proofs/run_into

import ./draft { Picks, Piece, draft, draft_of_first }
import ./layout { TypeSize }
import ./letters { begins_with_letter_or_digit, ends_with_letter_or_digit }
import ./part { Part, Penalty }
import ./required { Wording, is_marked_as }
import ./words { single_spaced }

// Some way of making the choices puts a letter or a digit against one that begins or ends this
// required wording.
pub data RunInto { wording: Wording }

RunInto is Shown {
  fn text(self) -> Text {
    match @wording {
      :text(text) => "a letter, a digit or a field can run into the required wording \"{text}\""
      :field(name) => "a letter, a digit or a field can run into the required field \"{name}\""
    }
  }
}

pub fn check(part: Part) fails RunInto {
  claim if succeeds {
    every wording: Wording {
      every size: TypeSize { not may_run_into(part, wording, size) }
    }
  }

  claim if fails RunInto { wording } {
    every size: TypeSize { may_run_into(part, wording, size) }
  }

  prove every wording: Wording {
    every pieces: List<Piece> {
      has_clash(wording, :clear, pieces) == is_run_into(wording, pieces)
    }
  } by {
    a_clash_is_a_run_into(wording, pieces)
  }

  _ = riskiest_end(part, :clear, in_capitals: false)
}

// How the wording so far ends. It's `in_word` if its last character is a letter or a digit, and
// then this has the piece that printed it.
type End = clear | in_word(read Part)

// Checks a part that follows the end `before`. Of the ways in which the wording may then end, it
// returns one with the greatest risk. What can follow that can follow them all.
fn riskiest_end(part: Part, before: End, in_capitals: Bool) -> End fails RunInto {
  claim if succeeds {
    every size: TypeSize {
      every picks: Picks {
        is_covered(draft(part, picks, size, in_capitals), before, result)
      }
    }
  }

  claim if succeeds {
    every size: TypeSize { may_end(part, size, before, result, in_capitals) }
  }

  claim if fails RunInto { wording } {
    every size: TypeSize { may_clash(part, size, before, wording, in_capitals) }
  }

  match part {
    :sequence(parts) => {
      var last = before
      for done, inner in parts {
        invariant every size: TypeSize {
          every picks: Picks {
            is_covered(draft_of_first(parts, done, picks, size, in_capitals), before, last)
          }
        }

        invariant every size: TypeSize {
          may_end_first(parts, done, size, before, last, in_capitals)
        }

        proof a_part_carries_on(part, parts, done, before, last, in_capitals)
        last = riskiest_end(inner, last, in_capitals)
      }

      last
    }
    :choice(alternatives) => {
      var riskiest = before
      for i, (inner, _) in alternatives {
        invariant every size: TypeSize {
          every picks: Picks {
            every done in 0..i {
              is_covered(draft(alternatives[done].0, picks, size, in_capitals), before, riskiest)
            }
          }
        }

        invariant if i == 0 {
          riskiest == before
        } else {
          every size: TypeSize { may_end(part, size, before, riskiest, in_capitals) }
        }

        proof an_alternative_may_be_taken(part, alternatives, i, before, in_capitals)
        last = riskiest_end(inner, before, in_capitals)
        if i == 0 or risk(last) > risk(riskiest) { riskiest = last }
      }

      riskiest
    }
    :sized(sizes, inner) => {
      proof a_sized_part_stands_apart(part, sizes, inner, before, in_capitals)
      _ = riskiest_end(inner, :clear, in_capitals)
      :clear
    }
    :breakable(inner) | :kept_together(inner) => riskiest_end(inner, before, in_capitals)
    :capitals(inner) => riskiest_end(inner, before, in_capitals: true)
    :text(text) | :required(text) if text.is_empty() => before
    :text(_) | :required(_) | :field(_, _) | :required_field(_) | :line_break => {
      printed = part.printed(in_capitals)
      if before is :in_word(neighbor) and begins_in_word(part, printed) {
        if (as_required(neighbor) else as_required(part)) is some(wording) {
          fail RunInto { wording }
        }
      }

      if ends_in_word(part, printed) { :in_word(part) } else { :clear }
    }
  }
}

// Anything may follow an end with a risk of 0. A letter may follow one with 1, unless that letter
// is required, and no letter may follow one with 2.
fn risk(end: End) -> Int {
  :in_word(piece) = end else return 0
  if piece is :required(_) | :required_field(_) { 2 } else { 1 }
}

fn as_required(piece: Part) -> Wording? {
  claim every wording: Wording { is_marked_as(piece, wording) == (result == some(wording)) }

  match piece {
    :required(text) => :text(single_spaced(text))
    :required_field(name) => :field(name)
    else => none
  }
}

// Details aren't known yet, so a field counts as beginning and ending with a letter.
fn begins_in_word(piece: Part, printed: Str) -> Bool {
  piece is :field(_, _) | :required_field(_) or begins_with_letter_or_digit(printed)
}

fn ends_in_word(piece: Part, printed: Str) -> Bool {
  piece is :field(_, _) | :required_field(_) or ends_with_letter_or_digit(printed)
}

spec fn is_empty(part: Part) -> Bool { (part is :text(text) | :required(text)) and text.size == 0 }

// Whether two of a draft's pieces meet in letters or digits, with only empty ones between them.
spec fn run_together(pieces: [Piece], first: Int, second: Int) -> Bool {
  0 <= first < second < pieces.size
    and ends_in_word(pieces[first].part, pieces[first].printed())
    and begins_in_word(pieces[second].part, pieces[second].printed())
    and every between in first + 1..second { is_empty(pieces[between].part) }
}

spec fn is_run_into(wording: Wording, pieces: [Piece]) -> Bool {
  any second in 0..pieces.size {
    any first in 0..second {
      run_together(pieces, first, second)
        and (is_marked_as(pieces[first].part, wording)
          or is_marked_as(pieces[second].part, wording))
    }
  }
}

pub spec fn may_run_into(part: Part, wording: Wording, size: TypeSize) -> Bool {
  any picks: Picks {
    is_run_into(wording, draft(part, picks, size, in_capitals: false))
  }
}
