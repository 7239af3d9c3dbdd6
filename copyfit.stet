// Finds the best wordings of an advertisement that fit its space.
//
// Head office builds the copy from parts, with a penalty for each compromise, and compiles it once
// as an Advert. A local coordinator then fits that to a space.

pub module

import ./src/abbreviation
import ./src/area { is_least }
import ./src/bytecode { Program }
import ./src/check { are_cheapest_first, are_sound, breaks_only_at_hyphens, fits_in, has_all }
import ./src/compiler
import ./src/details as filling
import ./src/font as fonts
import ./src/kept { has_break_in_kept_part }
import ./src/layout
import ./src/machine as machines { Machine, grids_for, has_version_within }
import ./src/part as parts
import ./src/pasted { cleaned }
import ./src/required as requiring { always_has, may_have }
import ./src/run_into { may_run_into }
import ./src/version as versions { all_but_last, are_paid_for }
import ./src/words { looks_blank }

pub type Abbreviation = abbreviation.Abbreviation
pub type Part = parts.Part
pub type Penalty = parts.Penalty

pub type Font = fonts.Font
pub type UnitsPerEm = fonts.UnitsPerEm
pub type Length = layout.Length
pub type PositiveLength = layout.PositiveLength
pub type Space = layout.Space
pub type TypeSize = layout.TypeSize

pub type Details = filling.Details
pub type Budget = machines.Budget
pub type Count = machines.Count
pub type Outcome = versions.Outcome
pub type Version = versions.Version
pub type Line = versions.Line

pub type BlankAbbreviation = abbreviation.BlankAbbreviation
pub type BreakInKeptPart = kept.BreakInKeptPart
pub type CanBeLeftOut = requiring.CanBeLeftOut
pub type EmptyChoice = compiler.EmptyChoice
pub type MissingDetail = filling.MissingDetail
pub type MissingGlyph = fonts.MissingGlyph
pub type RunInto = run_into.RunInto
pub type Wording = requiring.Wording

// Wording, which may wrap at its spaces. No space is added between parts, so put in those you need.
pub fn text(wording: Str) -> Part { :text(wording) }

// Wording that every version has to have. If it's in one alternative of a choice, it has to be
// marked as required in the others too, or somewhere outside the choice. Where it begins or ends
// with a letter or a digit, no choices may put another one, or a field, against it.
pub fn required(wording: Str) -> Part { :required(wording) }

// A detail that each coordinator gives, such as an address. Wherever some of the abbreviations
// match it, there's a choice of the words in full, or each of those abbreviations in turn.
pub fn field(name: Str, take abbreviations: List<Abbreviation> = []) -> Part {
  :field(name, abbreviations)
}

// A detail that can't be blank or shortened, and that every version has to have, as for `required`.
// It counts as beginning and ending with a letter.
pub fn required_field(name: Str) -> Part { :required_field(name) }

// Ends the line, unless it's empty.
pub fn line_break() -> Part { :line_break }

// Each of these parts in turn.
pub fn sequence(take items: List<Part>) -> Part { :sequence(items) }

// One of these parts, at its penalty. Between versions with the same total, the first choice where
// they differ decides, in favor of the alternative that's listed first.
pub fn choose(take alternatives: List<(Part, Penalty)>) -> Part { :choice(alternatives) }

// The full wording, or the short one at a penalty.
pub fn abbreviated(full: Str, short: Str, penalty: Penalty) -> Part {
  choose([(text(full), 0), (text(short), penalty)])
}

// The part, or nothing at a penalty.
pub fn optional(take part: Part, penalty: Penalty) -> Part {
  choose([(part, 0), (sequence([]), penalty)])
}

// Sets the part on lines of its own, all in one of these sizes, at its penalty. The size is a
// choice that comes before any in the part. A `sized` part inside this one has its own size.
pub fn sized(take sizes: List<(TypeSize, Penalty)>, take part: Part) -> Part { :sized(sizes, part) }

// Lets a line end after any "-" in the part that's printed between two letters, whichever parts
// those come from. That line `carries_on`.
pub fn breakable(take part: Part) -> Part { :breakable(part) }

// Lets no line end between the first and last characters that the part prints, leaving white space
// aside, even at a breakable hyphen. It can't have a line break or a `sized` part anywhere in it.
pub fn kept_together(take part: Part) -> Part { :kept_together(part) }

// Prints the part's text and fields in Unicode's ordinary capitals, but leaves the micro sign as it
// is. Abbreviations still match a detail as it was typed. `required` wording and a `required_field`
// have to be unchanged, so they aren't put in capitals.
pub fn capitals(take part: Part) -> Part { :capitals(part) }

// Compiled copy, which can be fitted any number of times.
pub type Advert { program: Program, requirements: List<Wording> }
  claim @program.code.is_well_formed()

// Compiles copy that's to be set in this font. `size` is for what's outside any `sized` part.
pub fn Advert.new(part: Part, font: Font, size: TypeSize) -> Advert
    fails BlankAbbreviation | BreakInKeptPart | CanBeLeftOut | EmptyChoice | MissingGlyph | RunInto {
  claim terminates

  // Copy is refused just if it could leave out required wording, and `fit` looks for all of that.
  claim if succeeds {
    every wording: Wording {
      if may_have(part, wording) {
        always_has(part, wording) and result.requirements.has(wording)
      }
    }
  }

  claim if fails CanBeLeftOut { wording } {
    may_have(part, wording) and not always_has(part, wording)
  }

  // Likewise if one of its drafts runs into required wording.
  claim if succeeds {
    every wording: Wording { not may_run_into(part, wording, size) }
  }

  claim if fails RunInto { wording } { may_run_into(part, wording, size) }

  claim (fails BreakInKeptPart) == has_break_in_kept_part(part)

  // `fit` measures in this font, and calls a space far too small by an area that no draft is below.
  claim if succeeds { identical(result.program.font, font) }
  claim if succeeds {
    is_least(result.program.area.least, part, font, size, in_capitals: false)
  }

  kept.check(part)
  program = compiler.compile(part, font, size)
  requirements = requiring.requirements(part)
  run_into.check(part)
  Advert { program, requirements }
}

// Finds the best `count` versions that fit the space, in at most `budget` of the machine's steps.
// Each detail is first cleaned of some characters that pasting leaves, which README.md lists.
pub fn Advert.fit(
  self,
  space: Space,
  details: Details = Map(),
  count: Count = 3,
  budget: Budget = 10_000_000,
) -> Outcome fails MissingDetail | MissingGlyph {
  claim terminates
  claim if succeeds and result is :found(found) | :out_of_budget(found) {
    are_cheapest_first(found) and every version in found {
      fits_in(version.lines, space, @program.font)
        and breaks_only_at_hyphens(version.lines)
        and has_all(version.lines, requiring.spelled_out(@requirements, details))
    }
  }

  // If a route through the compiled copy fits, this doesn't say that nothing does, or give a dearer
  // version first.
  claim if succeeds
      and filling.filled_in(@program, details) returns code
      and grids_for(@program, space, code.words.gap_width) returns grids {
    match result {
      :nothing_fits => @program.area.room_in(space, @program.font) is :too_little
        or not has_version_within(code, grids, Int.max_value() - 1)
      :found(found) =>
        1 <= found.size <= count and not has_version_within(code, grids, found[0].penalty - 1)
      :out_of_budget(found) =>
        found.is_empty() or not has_version_within(code, grids, found[0].penalty - 1)
    }
  }

  // However many versions are asked for, only the last can take more than the budget allows.
  claim if succeeds and result is :found(found) | :out_of_budget(found) {
    are_paid_for(all_but_last(found), @requirements.size, budget)
  }

  // A coordinator is only asked for a detail that's absent, or else is required and blank.
  claim if fails MissingDetail { name } {
    if details.get(name) is some(value) {
      @requirements.has(:field(name)) and looks_blank(cleaned(value))
    }
  }

  wordings = requiring.spelled_out(@requirements, details)
  var machine = Machine.new(@program, filling.filled_in(@program, details), space, count, budget)
  outcome = machine.run(required_count: wordings.size)

  // A bug in the machine mustn't reach print.
  if not are_sound(outcome.versions(), space, @program.font, wordings) {
    panic("a version is out of order, doesn't fit, breaks a word wrongly or lacks required wording")
  }

  outcome
}
