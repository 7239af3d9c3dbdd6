// Makes sure, before any search, that no way of making the choices leaves out required wording.
import ./details { Details, MissingDetail, value_of }
import ./part { Part }
import ./words { single_spaced }

pub type Wording = text(Text) | field(Text)

// Some way of making the choices lacks this required wording.
pub data CanBeLeftOut { wording: Wording }

CanBeLeftOut is Shown {
  fn text(self) -> Text {
    match @wording {
      :text(text) => "some choices leave out the required wording \"{text}\""
      :field(name) => "some choices leave out the required field \"{name}\""
    }
  }
}

// Returns all the wording that the copy marks as required.
pub fn requirements(part: Part) -> List<Wording> fails CanBeLeftOut {
  var marked = Set<Wording>()
  certain = on_every_path(part, edit marked)
  for wording in marked {
    if not certain.has(wording) { fail CanBeLeftOut { wording } }
  }

  marked.into_list()
}

// Returns the required wording as it reads with these details.
pub fn spelled_out(required: [Wording], details: Details) -> List<Text> fails MissingDetail {
  required.map(wording => match wording {
    :text(text) => text
    :field(name) => {
      value = value_of(details, name)
      if value.chars.all(char => char.is_space()) { fail MissingDetail { name } }
      value
    }
  })
}

// Returns the required wording that the part has whatever is chosen, and adds all that it may have
// to `marked`.
fn on_every_path(part: Part, edit marked: Set<Wording>) -> Set<Wording> {
  match part {
    :text(_) | :field(_, _) | :line_break => Set()
    :required(text) => mark(:text(single_spaced(text)), edit marked)
    :required_field(name) => mark(:field(name), edit marked)
    :sized(_, inner) => on_every_path(inner, edit marked)
    :sequence(parts) => {
      var certain = Set<Wording>()
      for inner in parts { certain.add_all(on_every_path(inner, edit marked)) }
      certain
    }
    :choice(alternatives) => {
      var certain = Set<Wording>()
      for i, (inner, _) in alternatives {
        here = on_every_path(inner, edit marked)
        if i == 0 { certain = here } else { certain.retain_all(here) }
      }

      certain
    }
  }
}

fn mark(wording: Wording, edit marked: Set<Wording>) -> Set<Wording> {
  marked.add(wording)
  Set.of([wording])
}
