// Makes sure, before any search, that no way of making the choices leaves out required wording.
import ./details { Details, MissingDetail, detail_for }
import ./draft { Picks, Piece, draft, draft_of_first }
import ./layout { TypeSize }
import ./part { Part }
import ./pasted { cleaned }
import ./words { looks_blank, single_spaced }

pub type Wording = text(Text) | field(Text)

// Some way of making the choices lacks this required wording.
pub data CanBeLeftOut { wording: Wording }

CanBeLeftOut is Shown {
  fn text(self) -> Text {
    match @wording {
      :text(text) => "some choices leave out the required wording \"{text}\""
      :field(name) => "some choices leave out the required field \"{name}\""
    }
  }
}

// Whether a part is this wording, marked as required.
pub spec fn is_marked_as(part: Part, wording: Wording) -> Bool {
  match wording {
    :text(words) => part is :required(text) and words == text.word_list().join(" ")
    :field(name) => part is :required_field(own) and own == name
  }
}

// Whether the wording is marked as required anywhere in the copy.
pub spec fn may_have(part: Part, wording: Wording) -> Bool {
  match part {
    :sequence(parts) => any i in 0..parts.size { may_have(parts[i], wording) }
    :choice(alternatives) => any i in 0..alternatives.size { may_have(alternatives[i].0, wording) }
    :sized(_, inner) | :breakable(inner) | :kept_together(inner) | :capitals(inner) =>
      may_have(inner, wording)
    else => is_marked_as(part, wording)
  }
}

// Whether it's there whatever is chosen. The lemmas at the end show that this is what it means.
pub spec fn always_has(part: Part, wording: Wording) -> Bool {
  match part {
    :sequence(parts) => any i in 0..parts.size { always_has(parts[i], wording) }
    :choice(alternatives) => alternatives.size > 0
      and every i in 0..alternatives.size { always_has(alternatives[i].0, wording) }
    :sized(_, inner) | :breakable(inner) | :kept_together(inner) | :capitals(inner) =>
      always_has(inner, wording)
    else => is_marked_as(part, wording)
  }
}

// Returns all the wording that the copy marks as required.
pub fn requirements(part: Part) -> List<Wording> fails CanBeLeftOut {
  claim if succeeds {
    every wording: Wording { result.has(wording) == may_have(part, wording) }
  }

  claim if succeeds {
    every wording in result { always_has(part, wording) }
  }

  claim if fails CanBeLeftOut { wording } {
    may_have(part, wording) and not always_has(part, wording)
  }

  var marked = Set<Wording>()
  certain = on_every_path(part, edit marked)
  for wording in marked {
    if not certain.has(wording) { fail CanBeLeftOut { wording } }
  }

  marked.into_list()
}

// Returns the required wording as it reads with these details.
pub fn spelled_out(required: [Wording], details: Details) -> List<Text> fails MissingDetail {
  claim if succeeds {
    result.size == required.size and every i in 0..required.size {
      match required[i] {
        :text(text) => result[i] == text
        :field(name) =>
          details.get(name) is some(value) and result[i] == cleaned(value).word_list().join(" ")
      }
    }
  }

  required.map(wording => match wording {
    :text(text) => text
    :field(name) => {
      value = detail_for(details, name)
      if looks_blank(value) { fail MissingDetail { name } }
      single_spaced(value)
    }
  })
}

// Returns the required wording that the part has whatever is chosen, and adds all that it may have
// to `marked`.
fn on_every_path(part: Part, edit marked: Set<Wording>) -> Set<Wording> {
  claim every wording: Wording { result.has(wording) == always_has(part, wording) }
  claim every wording: Wording {
    marked.has(wording) == ((old marked).has(wording) or may_have(part, wording))
  }

  match part {
    :text(_) | :field(_, _) | :line_break => Set()
    :required(text) => mark(:text(single_spaced(text)), edit marked)
    :required_field(name) => mark(:field(name), edit marked)
    :sized(_, inner) | :breakable(inner) | :kept_together(inner) | :capitals(inner) =>
      on_every_path(inner, edit marked)
    :sequence(parts) => {
      var certain = Set<Wording>()
      for done, inner in parts {
        invariant every wording: Wording {
          certain.has(wording) == any i in 0..done { always_has(parts[i], wording) }
        }

        // The smaller set is added to the larger, or deep copy's would be copied at every level.
        var here = on_every_path(inner, edit marked)
        if here.size > certain.size { swap(edit certain, edit here) }
        certain.add_all(here)
      }

      certain
    }
    :choice(alternatives) => {
      var certain = Set<Wording>()
      for done, (inner, _) in alternatives {
        invariant every wording: Wording {
          certain.has(wording)
            == (done > 0 and every i in 0..done { always_has(alternatives[i].0, wording) })
        }

        here = on_every_path(inner, edit marked)
        if done == 0 { certain = here } else { certain.retain_all(here) }
      }

      certain
    }
  }
}

fn mark(wording: Wording, edit marked: Set<Wording>) -> Set<Wording> {
  marked.add(wording)
  Set.of([wording])
}

pub spec fn is_among(wording: Wording, pieces: [Piece]) -> Bool {
  any piece in pieces { is_marked_as(piece.part, wording) }
}

pub proof fn every_draft_has_it(
  part: Part,
  wording: Wording,
  picks: Picks,
  size: TypeSize,
  in_capitals: Bool,
) {
  claim if always_has(part, wording) { is_among(wording, draft(part, picks, size, in_capitals)) }

  if part is :sequence(parts) {
    prove every i in 0..parts.size {
      if always_has(parts[i], wording) {
        is_among(wording, draft(parts[i], picks.at(i), size, in_capitals))
      }
    } by {
      every_draft_has_it(parts[i], wording, picks.at(i), size, in_capitals)
    }

    a_sequence_has_what_its_parts_do(parts, parts.size, wording, picks, size, in_capitals)
  }

  if part is :choice(alternatives) and alternatives.size > 0 {
    every_draft_has_it(
      alternatives[picks.among(alternatives.size)].0,
      wording,
      picks.at(0),
      size,
      in_capitals,
    )
  }

  if part is :sized(sizes, inner) {
    every_draft_has_it(inner, wording, picks.at(0), picks.size_among(sizes) else size, in_capitals)
  }
}

pub proof fn some_draft_lacks_it(part: Part, wording: Wording, size: TypeSize, in_capitals: Bool) {
  claim always_has(part, wording)
    or not is_among(wording, draft(part, avoiding(part, wording), size, in_capitals))

  picks = avoiding(part, wording)
  if part is :sequence(parts) {
    prove every i in 0..parts.size {
      always_has(parts[i], wording)
        or not is_among(wording, draft(parts[i], picks.at(i), size, in_capitals))
    } by {
      some_draft_lacks_it(parts[i], wording, size, in_capitals)
    }

    a_sequence_has_what_its_parts_do(parts, parts.size, wording, picks, size, in_capitals)
  }

  if part is :choice(alternatives) and alternatives.size > 0 {
    some_draft_lacks_it(alternatives[picks.among(alternatives.size)].0, wording, size, in_capitals)
  }

  if part is :sized(sizes, inner) {
    some_draft_lacks_it(inner, wording, picks.size_among(sizes) else size, in_capitals)
  }
}

// Picks that leave the wording out if they can.
pub spec fn avoiding(part: Part, wording: Wording) -> Picks {
  match part {
    :sequence(parts) => Picks { inner: parts.map(inner => avoiding(inner, wording)) }
    :choice(alternatives) => {
      number = alternatives.find_where(other => not always_has(other.0, wording))
        else return Picks {}
      Picks { number, inner: [avoiding(alternatives[number].0, wording)] }
    }
    :sized(_, inner) => Picks { inner: [avoiding(inner, wording)] }
    :breakable(inner) | :kept_together(inner) | :capitals(inner) => avoiding(inner, wording)
    else => Picks {}
  }
}

proof fn a_sequence_has_what_its_parts_do(
  parts: [Part],
  count: Int,
  wording: Wording,
  picks: Picks,
  size: TypeSize,
  in_capitals: Bool,
) {
  require 0 <= count <= parts.size

  claim is_among(wording, draft_of_first(parts, count, picks, size, in_capitals))
    == any i in 0..count {
      is_among(wording, draft(parts[i], picks.at(i), size, in_capitals))
    }

  if count > 0 {
    a_sequence_has_what_its_parts_do(parts, count - 1, wording, picks, size, in_capitals)
  }
}
