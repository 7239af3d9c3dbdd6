// Makes sure, before any search, that no way of making the choices leaves out required wording.
import ./part { Part }
import ./words { single_spaced }

// Some way of making the choices lacks this required wording.
pub data CanBeLeftOut { wording: Text }

CanBeLeftOut is Shown {
  fn text(self) -> Text { "some choices leave out the required wording \"{@wording}\"" }
}

// Returns all the wording that the copy marks as required.
pub fn requirements(part: Part) -> List<Text> fails CanBeLeftOut {
  var marked = Set<Text>()
  certain = on_every_path(part, edit marked)
  for wording in marked {
    if not certain.has(wording) { fail CanBeLeftOut { wording } }
  }

  marked.into_list()
}

// Returns the required wording that the part has whatever is chosen, and adds all that it may have
// to `marked`.
fn on_every_path(part: Part, edit marked: Set<Text>) -> Set<Text> {
  match part {
    :text(_) | :line_break => Set()
    :required(text) => {
      wording = single_spaced(text)
      marked.add(wording)
      Set.of([wording])
    }
    :sized(_, inner) => on_every_path(inner, edit marked)
    :sequence(parts) => {
      var certain = Set<Text>()
      for inner in parts { certain.add_all(on_every_path(inner, edit marked)) }
      certain
    }
    :choice(alternatives) => {
      var certain = Set<Text>()
      for i, (inner, _) in alternatives {
        here = on_every_path(inner, edit marked)
        if i == 0 { certain = here } else { certain.retain_all(here) }
      }

      certain
    }
  }
}
