# copyfit

This Stet package finds the best wordings of a local advertisement that fit its space. Head office writes the copy once, with a penalty for each abbreviation, omission or smaller type size that it allows. A local coordinator gives a town, an address and the size of a box, and gets the few versions with the least penalty, with their line breaks.

## Fitting an advertisement

Add the package to your project with `stet add PATH/TO/THIS/FOLDER ads/copyfit`. Then put this in src/main.stet, and run it with `stet run src/main.stet`.

```stet
import ads/copyfit {
  Abbreviation, Advert, Details, Font, Space, TypeSize, abbreviated, field, optional, required,
  sequence, text,
}

fn main() {
  // Head office. With this font and size, a space is measured in columns and lines.
  wording = sequence([
    required("Rosa's Pizza"),
    optional(text(" is now open"), 4),
    text(" at "),
    field("address", [Abbreviation { full: "Street", short: "St", penalty: 1 }]),
    text(", "),
    abbreviated("Monday to Saturday", "Mon-Sat", 2),
    text("."),
  ])
  advert = Advert.new(wording, Font.monospaced(), TypeSize { em: 1, line_height: 1 })

  // A coordinator.
  details: Details = Map.of_pairs([("address", "4 Market Street")])
  match advert.fit(Space { width: 28, height: 2 }, details, count: 2) {
    :found(versions) => for version in versions {
      Console.print("{version.penalty}: {version.lines.map(line => line.text).join(" / ")}")
    }
    :nothing_fits => Console.print("Nothing fits.")
    :out_of_budget(_) => Console.print("The budget ran out.")
  }
}
```

It prints the best two versions, each after its penalty.

```text
2: Rosa's Pizza is now open at / 4 Market Street, Mon-Sat.
3: Rosa's Pizza is now open at / 4 Market St, Mon-Sat.
```

**First, build the copy** from these parts.

| Call | What it writes |
|-|-|
| `text(wording)` | Wording, which wraps at its spaces. No space is added between parts. |
| `required(wording)` | Wording that every version has to have. |
| `field(name, abbreviations)` | A coordinator's detail, which the abbreviations, if you give any, may shorten. |
| `required_field(name)` | A detail that every version has to have in full. |
| `line_break()` | The end of a line. |
| `sequence([a, b])` | Each part in turn. |
| `choose([(a, 0), (b, 3)])` | One of the parts, at its penalty. |
| `abbreviated(full, short, penalty)` | The full wording, or the short one at a penalty. |
| `optional(part, penalty)` | The part, or nothing at a penalty. |
| `sized([(large, 0), (small, 5)], part)` | The part on lines of its own, in one of the sizes. |
| `breakable(part)` | The part, in which a line may also end after a hyphen between letters. |
| `kept_together(part)` | The part, in which no line ends. |
| `capitals(part)` | The part, with its text and fields in capitals, except those that are required. |

**Then compile it** with `Advert.new(part, font, size)`. The size is for any wording outside a `sized` part, and makes no difference if there's none. For a real typeface, give `Font.proportional` its units to the em and each character's width. Lengths are whole numbers in a unit of your choice, such as hundredths of a point. The call fails if some choices would leave out required wording or run into it, a choice is empty, an abbreviation is blank, the font lacks a character, or a kept part holds a line break or a `sized` part.

**Then fit it** to each box with `advert.fit(space, details, count = 3, budget = 10_000_000)`. The budget is the number of steps that the search may take. The call fails if a detail is missing, is required and blank, or has a character that the font lacks. Otherwise it returns one of these outcomes.

| Outcome | Meaning |
|-|-|
| `:found(versions)` | These are the best `count` versions, or all of them if fewer fit. |
| `:nothing_fits` | No version fits. |
| `:out_of_budget(versions)` | The search wasn't finished. Any versions that it had found are still the best. |

Versions come in order of total penalty. A tie is settled at the first choice where two versions differ, in favor of the alternative that's listed first.

To see a fuller advertisement, in a proportional font and several sizes, run `stet run demo/main.stet` in this folder.

## What's proved and what's only tested

The proofs about refusals speak of your copy, and those about the search speak of the code that it's compiled to. **That the two match is only tested.**

### Proved
- You're told that nothing fits only if no way through the compiled copy fits, or if the words alone would always cover more area than the box has.
- No way through it that fits has a lower penalty than the first version, even if the budget then runs out.
- You're told that the budget ran out just when that cut the search short.
- Copy is refused for leaving out required wording, or for running into it, just when some set of choices does so, unless it has another fault too.
- Copy is refused with `BreakInKeptPart` just when a kept part holds a line break or a `sized` part.
- A detail is called missing only if it's absent, or is required and blank.
- The tables that guide the search take at most 16 bytes for each step of the budget. They also take at most 160 MB, or 16 KB for each instruction and word if that's more. Two sets exist for a moment while one replaces the other.
- The versions before the last have at most one line and 64 bytes of text for each step of the budget.
- `Advert.new` and `fit` never run forever, though they may panic.

### Checked on every call
`fit` panics rather than return versions that break one of these rules.
- The versions are in order of penalty, and each fits the box.
- Each has every required wording, in at least one place where no letter or digit runs into it.
- A word carries on to another line only after a hyphen between letters.
- Each version's penalty is the sum of those that the search paid to reach it.

### Only tested
- A version has just the wording, penalties and type sizes that head office approved, and the search gives its words the font's widths.
- No version after the first is skipped or repeated, and ties go to the earlier choice.
- Line breaks, abbreviations, full stops, capitals and pasted details follow the rules below.
- The right characters count as letters, digits or blank, and each has the width that its font gives it. The proofs and the checks take these as given, along with the cleaning of details.
- Good copy and details are accepted, and ordinary searches finish quickly and within the budget. The rest of a search's memory is only measured by hand.

The main test compares the package with a plain model that tries every set of choices, on random copy, fonts, boxes and budgets.

## The rules in detail

NOTES.md has the finer points.

### Required wording
Required wording is *run into* where a letter or a digit at either end of it touches another, as when "2 pizzas" follows "Only £5". Such copy is refused with `RunInto`, which names the wording. That goes by what's printed, but any field counts as beginning and ending with a letter. A space, a line break or the edge of a `sized` part keeps wording apart, and an empty or omitted part doesn't.

### Full stops
Where a part begins with a full stop and the wording that it touches ends in one, they share it at no penalty. So "High St." and ". Open" make "High St. Open". That holds for text, fields and required wording, across empty or omitted parts, and after an abbreviation inside a detail. Other stops inside one text or detail stay as typed, as do those with a space, a line break or the edge of a `sized` part between them. No other punctuation is shared.

### Line breaks
Each line takes as much as fits, up to a place where it may end. That's any ASCII white space, unless you use one of the two marks below. Wording that can't be broken and is wider than the box doesn't fit.

- `breakable` also lets a line end after a "-" in the part, if letters with case are printed on both sides of it, from any parts. So "Stratford-upon-Avon" may break, and "9-5" never does. That line's `carries_on` is true, which means that the next line follows it with no space.
- `kept_together` lets no line end between the first and last characters that the part prints. A space at either end may still break, and so may a breakable hyphen that's its last character. It wins over `breakable`, whichever is inside the other, and a shared full stop belongs to both parts.

These marks and `capitals` have no penalty, keep nothing apart at their edges, and don't change what abbreviations match. To charge for a break, offer the part both ways, as in `choose([(field("town"), 0), (breakable(field("town")), 3)])`. Those count as one version, which has the penalty and the lines of the first that fits.

### Capitals
`capitals` reaches all the text and fields inside it, but **`required` wording and a `required_field` stay as they're typed.** So use a plain `field` in a headline, and the `required_field` in the address.

The capitals are Unicode's, for no particular language, so "ß" becomes "SS". The micro sign, U+00B5, stays as it is. Abbreviations match a detail as it was typed, and the short form is then put in capitals. Versions are measured and compared as they're printed, so "LEEDS" and "Leeds" are two versions, and the font needn't have the letters that capitals replace.

### Pasted details
Every detail is cleaned before it's used, and so is each abbreviation's full wording.
- The soft hyphen, U+00AD, is dropped, as are the direction marks U+200E, U+202A, U+202C, U+202D, U+2066 and U+2069.
- A vertical tab becomes white space.
- The hyphen U+2010 becomes "-", so it may be breakable.

Nothing else is cleaned. Head office's own wording and short forms stay as typed, and so do no-break spaces and no-break hyphens. Right-to-left marks fail with `MissingGlyph`.

## Limits

### Wording and fonts
- Chinese, Japanese and Thai wrap only at ASCII spaces, so put one wherever a line may end.
- A font needs a space, even if the copy has none.
- An advertisement has one font, and a line's width is the sum of its characters' widths. So set the result without kerning or ligatures.
- Abbreviations go by spelling alone. One for "Street" misses "HIGH STREET" and "Street,Leeds", and shortens the town of Street.
- Punctuation and letters without case don't count as running into required wording. **So a required "£5" followed by ".99" is accepted.**
- **Capitals can change a unit, unless it's required.** "5 mW" becomes "5 MW", and micrograms that are typed with the Greek mu, U+03BC, read "MG".

### Sizes
- Lengths and penalties go up to 1,000,000,000, and the budget up to 4,000,000,000.
- The copy and the details have no limits, so **limit the length of any details that you take from strangers.** The budget doesn't cover filling them in or checking the last version, which can take many seconds on vast copy.
- `fit` panics on a version of over 4 GB, or sooner if its wording is marked. Copy that's nested more than 200,000 deep may overflow the stack.
- `stet add` reports about 200 guards that aren't proved. Only a bug or gigabytes of data should make one fail.

### Time and the budget
Finding the best five versions takes about 15 µs for an ordinary advertisement, 2 ms for a menu of 50 dishes, and up to 60 ms for 1,000 choices. In trials, searches that used all of the default budget took up to 5.5 seconds and 450 MB, or 950 MB on copy that was made to waste memory.

The package is made for the best few versions, and listing many thousands uses up the default budget. Long copy of these three kinds can use it up before finding any.
- **A huge penalty has to be paid.** With other penalties of 1 to 9, a menu of 50 dishes runs out if it has to pay one of 30,000 at its end. A huge penalty that none of your versions pays costs little time.
- **`sized` parts are nested deeply.** The search slows once the sizes around a part can be chosen in over 64 ways, counting just the outer parts that have more wording after it. A menu of 20 dishes takes 20 ms in six levels of three sizes, and runs out in eight.
- **Many `sized` parts may be left out from the middle of a paragraph.** Twenty dishes with such headings run out. It helps to put a `line_break()` before each.

## Working on the package

The copy is compiled to bytecode (src/compiler.stet). Before each search, three passes that share src/rewrite.stet fill in the details, apply the marks for line breaks and share full stops. The machine (src/machine.stet) then forks at each choice, and a fork shares its parent's frames and output. A queue (src/queue.stet) always gives it the first of the cheapest branches.

A branch's cost is the penalty that it has paid, plus a forecast of the least that it must still pay to fit (src/forecast.stet). That's read from tables (src/tables.stet), and src/sharpness.stet chooses how fine they are. The forecast is proved never to be too high. It's usually exact, so the machine goes straight to each version. Otherwise the search takes wrong turnings, and drops the branches that earlier ones have outdone (src/seen.stet).

The claims speak of drafts of the copy (src/draft.stet) and routes through the code (src/route.stet), and the longer proofs are in src/proofs/. The tests of the public calls and the plain model are in tests/. In bench/, the `time_` programs only report times, and the `check_` programs are run by the scripts in test/, which can fail. To check a change, run `stet prove --thorough` and then `stet test --thorough --scripts`.
