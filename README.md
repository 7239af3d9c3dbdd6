# copyfit

Finds the best wordings of an advertisement that fit its space. Head office writes the copy once, with a penalty for each abbreviation, omission or smaller type size. A local coordinator gives a town, an address and a box, and gets the least penalized few versions, with their line breaks.

Add it to your project with `stet add PATH/TO/THIS/FOLDER ads/copyfit`.

```stet
import ads/copyfit {
  Abbreviation, Advert, Details, Font, Space, TypeSize, abbreviated, field, optional, required,
  sequence, text,
}

fn main() {
  // Head office. With this font and size, a space is measured in columns and lines.
  wording = sequence([
    required("Rosa's Pizza"),
    optional(text(" is now open"), 4),
    text(" at "),
    field("address", [Abbreviation { full: "Street", short: "St", penalty: 1 }]),
    text(", "),
    abbreviated("Monday to Saturday", "Mon-Sat", 2),
    text("."),
  ])
  advert = Advert.new(wording, Font.monospaced(), TypeSize { em: 1, line_height: 1 })

  // A coordinator.
  details: Details = Map.of_pairs([("address", "4 Market Street")])
  match advert.fit(Space { width: 28, height: 2 }, details, count: 2) {
    :found(versions) => for version in versions {
      Console.print("{version.penalty}: {version.lines.map(line => line.text).join(" / ")}")
    }
    :nothing_fits => Console.print("Nothing fits.")
    :out_of_budget(_) => Console.print("The budget ran out.")
  }
}
```
```text
2: Rosa's Pizza is now open at / 4 Market Street, Mon-Sat.
3: Rosa's Pizza is now open at / 4 Market St, Mon-Sat.
```

demo/ has a fuller advertisement, in a proportional font and several sizes. Build it with `stet build demo/main.stet -o tmp/demo`, and run `tmp/demo`.

## Building the copy

| Call | What it writes |
|-|-|
| `text(wording)` | Wording, which wraps at its spaces. No space is added between parts. |
| `required(wording)` | Wording that every version has to have. |
| `field(name, abbreviations)` | A coordinator's detail, which the abbreviations, if you give any, may shorten. |
| `required_field(name)` | A detail that every version has to have in full. |
| `line_break()` | The end of a line. |
| `sequence([a, b])` | Each part in turn. |
| `choose([(a, 0), (b, 3)])` | One of the parts, at its penalty. |
| `abbreviated(full, short, penalty)` | The full wording, or the short one at a penalty. |
| `optional(part, penalty)` | The part, or nothing at a penalty. |
| `sized([(large, 0), (small, 5)], part)` | The part on lines of its own, in one of the sizes. |
| `breakable(part)` | The part, in which a line may also end after a hyphen between letters. |
| `kept_together(part)` | The part, in which no line ends. |
| `capitals(part)` | The part, with its text and fields in capitals, except those that are required. |

`Advert.new(part, font, size)` compiles it. The size is for wording outside any `sized` part, and makes no difference if there's none. The call fails if some choices would leave out required wording or run into it, a choice is empty, an abbreviation is blank, the font lacks a character or a kept part holds a line break or a `sized` part.

Required wording is *run into* where its first or last character is a letter or a digit, and so is the character that touches it there, as when "2 pizzas" follows "Only £5". The failure is `RunInto`, and names the wording or the field. That goes by what's printed, but any field counts as beginning and ending with a letter. A space, a line break or the edge of a `sized` part keeps wording apart, and an empty or omitted part doesn't. **Punctuation and letters without case aren't noticed,** so Chinese and Japanese need no spaces, but "£5" followed by ".99" is accepted too.

Where a part begins with a full stop and the wording that it joins ends in one, they share one stop, so "High St." and ". Open" make "High St. Open". That holds for text, fields and required wording, across empty or omitted parts, and after an abbreviation inside a detail. Other stops inside one text or detail stay as typed, as do those with a space, a line break or the edge of a `sized` part between them. No other mark is shared. Sharing has no penalty, and a version is measured and compared as it's printed.

Lengths are whole numbers in a unit of your choice, such as hundredths of a point. Lengths and penalties go up to 1,000,000,000. An advertisement has one font, and a line's width is the sum of its characters' advances, so set the result without kerning or ligatures.

## Where lines break

Each line takes as much as fits, up to a place where it may end. That's any space, unless you put one of two marks around a part. Neither has a penalty or changes the words, and their edges keep nothing apart. A word that's broken is still one word, so abbreviations match as they would without the marks.

- **`breakable`** also lets a line end after a "-" in the part, if the characters printed on both sides of it are letters with case, whichever parts they come from. So "Stratford-upon-Avon" may break, and "9-5" and "2-for-1" never do.
- **`kept_together`** lets no line end between the first and last characters that the part prints. A space at either end of it may still break, and so may a breakable hyphen that's its last character. It wins over `breakable`, whichever is inside the other, and a shared full stop belongs to both parts. A version doesn't fit if a kept part, with whatever can't be broken from it, is wider than the box. A line break or a `sized` part anywhere inside one is refused with `BreakInKeptPart`.

Choices that differ only in these two marks are one version, with the penalty and lines of the first that fits. So to charge for a break, offer the part both ways:

```stet
import ads/copyfit { Line, Part, breakable, choose, field, kept_together, required }

// Breaks the town only at a price.
fn town() -> Part { choose([(field("town"), 0), (breakable(field("town")), 3)]) }

// Keeps the name together if possible.
fn name() -> Part {
  choose([(kept_together(required("Rosa's Pizza")), 0), (required("Rosa's Pizza"), 5)])
}

// A line `carries_on` if its last word does, so this rebuilds the wording for a web listing.
fn listing(lines: [Line]) -> Text {
  lines.map(line => if line.carries_on { line.text } else { line.text + " " }).join("").trim_end()
}
```

| Copy | Columns | The only version | Penalty |
|-|-|-|-|
| "In ", then `town()` | 19 | In / Stratford-upon-Avon | 0 |
| | 18 | In Stratford-upon- / Avon | 3 |
| "Eat at ", then `name()` | 13 | Eat at / Rosa's Pizza | 0 |
| | 11 | Eat at / Rosa's / Pizza | 5 |

## Capitals

`capitals` prints the text and the fields inside it in capitals, through any choices, `sized` parts and other marks. It has no penalty, and its edges keep nothing apart. The same field outside it stays as it was typed:

```stet
import ads/copyfit { Part, capitals, field, line_break, sequence, text }

// With the town "Leeds", this gives "NOW OPEN IN LEEDS / 4 High St, Leeds".
fn opening() -> Part {
  headline = capitals(sequence([text("Now open in "), field("town")]))
  sequence([headline, line_break(), text("4 High St, "), field("town")])
}
```

- **`required` wording and a `required_field` stay as they're typed,** even inside the mark, since every version has to have them unchanged. So use a plain `field` in the headline, and the `required_field` in the address.
- The capitals are Unicode's, for no particular language. So "é" becomes "É", "ß" becomes "SS", and a character with no capital stays as it is.
- The micro sign, U+00B5, stays as it is too, so "25 µg" becomes "25 µG", and the font needs that sign. **Other units are put in capitals like any word, unless they're required.** So "5 mW" becomes "5 MW", and micrograms that are typed with the Greek letter mu, U+03BC, get its capital and read "MG".
- Abbreviations match the detail as it was typed, and the short form is then printed in capitals.
- Versions are measured and compared as they're printed. So "LEEDS" and "Leeds" are two versions, and you can offer the second at a penalty, for boxes where capitals are too wide.
- The font needs the capitals, and needn't have the letters that they replace.

## Pasted details

Every detail, required or not, is cleaned before anything else is done with it. So is an abbreviation's full wording, so that it still matches.

| Character | What becomes of it |
|-|-|
| The soft hyphen, U+00AD | It's dropped. |
| The direction marks U+200E, U+202A, U+202C, U+202D, U+2066 and U+2069 | They're dropped. |
| A vertical tab | It's white space, as a newline is. |
| The hyphen U+2010 | It becomes "-", so it may be breakable. |

A required detail that's been cleaned counts as unchanged, and the font needn't have what's gone. **Nothing else is cleaned.** Head office's own wording, including its short forms, stays as it's typed, and so do no-break spaces and no-break hyphens. Right-to-left marks still fail with `MissingGlyph`.

## Fitting it

`advert.fit(space, details, count = 3, budget = 10_000_000)` returns one of these:

| Outcome | Meaning |
|-|-|
| `:found(versions)` | The best `count` versions, or all of them if fewer fit. |
| `:nothing_fits` | No version fits. |
| `:out_of_budget(versions)` | The search wasn't finished. Any versions that it had found are still the best. |

Versions are in order of total penalty. A tie is settled at the first choice where two versions differ, in favor of the alternative that's listed first. `fit` fails if a detail is missing, or if, once it's been cleaned, it's required and blank or has a character that the font lacks.

**The copy and the details have no limits, and `fit` panics on a version of over 4 GB.** Marked wording is held more than once, so it gets there sooner. The budget doesn't prevent that, so limit the length of any details that you take from strangers.

The budget counts the machine's steps, up to 4,000,000,000. In trials, searches that used all of the default took up to 5.5 seconds and 450 MB, or 950 MB on copy that was made to waste memory. These times are from bench/, for the best five versions on one core:

| Copy | Time |
|-|-|
| One word | 0.3 µs |
| The demo | 6 µs |
| A franchise's campaign, with 15 to 150 choices | 15 µs a fit, and 1.3 MB in all |
| The same, with its name, towns and phone numbers marked | About 30% longer than unmarked |
| 200 choices | 1 to 2 ms, or 9 ms if their penalties run to a million |
| 1,000 choices | 30 to 60 ms |
| A menu of 50 dishes and 350 choices, even with nested sizes or a huge penalty | 2 ms |
| 100 choices, with 20 optional `sized` parts in the middle of the text | 30 ms |
| Five times as many of both | 1.6 s |
| 200 choices, 40 of them such parts, in a tight box, with or without a penalty of a billion | 3.5 s |

Some copy is hard to search, and a long advertisement of that kind can use up the budget with no version:

- **A huge penalty that has to be paid.** Huge penalties cost little time if none of the versions that you ask for pays them, however many there are and wherever they are. But if a version has to pay a penalty that's thousands of times the usual ones, the choices before it are searched blindly. With penalties of 1 to 9 and such a one at its end, a menu of 50 dishes takes 15 ms if that's 5,000, and runs out of budget if it's 30,000. One of 10 dishes takes 30 ms even at 1,000,000.
- **`sized` parts that are nested deeply, in many sizes.** Of the `sized` parts around an inner one, take those that have more wording of their own after it, and multiply their numbers of sizes. Up to 64, the forecast follows them all, and long copy takes a few times as long as it would without nesting. That's four levels of three or four sizes each, or three levels of eight. Past that, the outer parts are forecast loosely: a menu of 20 dishes takes 20 ms in six levels of three sizes, and runs out of budget in eight.
- **Many `sized` parts that may be left out from the middle of a paragraph.** Ten dishes with such a heading take 0.4 s, and 20 run out of budget. It helps to put a `line_break()` before each.

## How it works

The copy is compiled to bytecode (src/bytecode.stet), and a coordinator's details are copied in where it calls for them. Text is put in capitals as it's compiled, and a detail as it's copied in. The other marks are applied next: kept wording becomes one word with spaces in it, and an instruction ends at each hyphen that may break (src/breaks.stet). An instruction that may share a full stop then gets a twin without it (src/stops.stet). The machine (src/machine.stet) forks at each choice. A fork copies a few numbers, and shares its parent's frames and output. Waiting branches stay in the order of their choices, in a queue that finds the first of the cheapest (src/queue.stet).

A branch's cost is what it has paid, and the least that it will have to pay for the rest of the copy to fit (src/forecast.stet). That's read from tables of the room that the rest needs at each penalty, which are filled backwards through the code before the search (src/tables.stet). Inside nested `sized` parts, there are tables for each way to choose the sizes that a branch will go back to (src/nesting.stet). The forecast is never too high, so the answers are the same as without it. It's usually exact, so the machine goes straight to each version. A space that's far too small or has plenty of room needs no tables (src/area.stet). If a search drags on, it gets sharper tables, which cover only twice the penalty that it has come to.

The forecast is too low if the penalties that are paid add up to many thousands, if a word or a kept part is made of several parts, if a word is broken at a hyphen, if sizes are nested very deeply, or if a `sized` part may be left out from the middle of a paragraph. Then the search takes wrong turnings, and starts to record its states. Before each choice, a branch is dropped if it repeats a better one, or if `count` better ones got there with at least as much room left (src/seen.stet).

## What's proved, checked and tested

A *draft* is the copy's wording once its choices are made (src/draft.stet). A *route* is one way through the compiled copy, and it fits if its words do (src/route.stet). Here a *word* is the wording between two places where a line may end.

The proofs about the copy speak of drafts, and those about the search speak of routes. **That the two match is only tested:** that each route has its draft's wording, penalty and type sizes, that its words have the font's widths, and that its lines may end just where the marks allow.

### Proved
About the answers:
- **"Nothing fits" is said only if no route fits,** or if every draft's words cover more area than any lines that fit the box.
- **No route that fits is cheaper than the first version,** even if the budget then runs out. That the later versions are the next best is only tested.
- **The search says that the budget ran out just when that cut it short.** Otherwise, if it finds some versions but fewer than you asked for, it had no branch left to try.

About refusals:
- **Copy is refused for leaving out required wording just when one of its drafts does,** unless it has another fault too. The same words as plain `text` don't count.
- **Copy is refused for running into required wording just when one of its drafts does,** unless it has another fault too. The wording that the refusal names is run into.
- **Copy is refused with `BreakInKeptPart` just when a kept part has a line break or a `sized` part anywhere inside it.**
- **A detail is called missing only if it's absent, or is required and blank** once it's been cleaned.

About how the search works:
- **The forecast is never too high** for any route that fits, however coarse its tables are.
- **The queue gives the first of its cheapest branches,** and loses and repeats none.
- **A branch is dropped as a duplicate only if earlier ones reached the same state with at least as much room left,** so whatever would fit after it fits after them. Either one of them was found to have its wording, or there's one for each version that you asked for.
- **A word is never set past the box's right edge or foot, or over the word before it,** and is never refused if it would fit on a new line. Setting words in runs or in pieces changes nothing, and converting the box's width to font units loses nothing.
- **Measuring a text gives the sum of its characters' advances.**

About time and memory:
- **A forecast's tables take at most 16 bytes for each step of the budget.** They also take at most 160 MB, or 16 KB for each instruction and word if that's more. Two sets exist for a moment, while a sharper one is made.
- **The versions before the last have at most one line and 64 bytes of text for each step of the budget.** Checking them for required wording reads at most 1 KB a step, counting one reading for each wording.
- **`Advert.new` and `fit` never run forever,** though they may panic. How long they take isn't proved. The budget doesn't limit filling in the details or checking the last version, and either can take many seconds on vast copy.

None of that says that a search will finish within its budget, or that good copy and details will be accepted. Those are tested.

### Checked on every call
Each of these panics if it fails.
- The versions are in order of penalty, and each fits the box.
- Each has every required wording, in at least one place where no letter or digit runs into it.
- A word carries on to another line only after a hyphen between letters.
- Each version's penalty is what its branch paid.

The first three checks read the finished lines, and don't see the marks. They're proved to test just what's said here, and `fit` is proved to return nothing that hasn't passed them.

### Only tested
- That the compiled copy, with its details and abbreviations, has just head office's wording, penalties and type sizes, that it shares just the right full stops, and that a version's text is what its branch wrote.
- That cleaning changes just the listed characters, in just the details and the abbreviations' full wording. The proofs and the checks above take a cleaned detail as given.
- That just the text and fields inside `capitals` are put in capitals, that the micro sign isn't, and that abbreviations match a detail as it was typed.
- That no line ends inside a kept part or at a hyphen that isn't breakable, that a line can end wherever the marks allow, and that joining the lines as they say gives the approved wording.
- Which characters count as letters, digits or blank, and looking up one character's advance. The proofs and the checks above take these as given.
- That no version after the first is skipped, ties go to the earlier choice, and none is repeated. These rest on the proofs above, and also on comparing wordings, and on where a fork is put in the queue.
- That words that don't fit are charged to the budget. The search's other memory is measured by hand.
- That nested sizes, a huge penalty and a size that nothing is set in don't cost a long menu its versions, or much time (test/menus.sh).
- That vast copy compiles quickly, whatever its shape (test/vast.sh).

tests/model.tests compares the package with a plain version that tries every draft. It draws required wording, fields, every closing mark, full stops that meet, hyphens, breakable and kept parts, capitals, pasted details, deeply nested sizes, odd fonts, lines of any height and copy of thousands of lines, at many budgets. On larger copy the machine is compared with itself with no forecast, and each forecast with what's really left to pay. test/campaign.sh compares a whole campaign with what the first machine found, and test/marks.sh checks that marks don't double its time.

### Where it could panic
`stet add` reports 212 guards that aren't proved. Most are indexes into the code, the tables and the output, which only a bug should make fail, and the rest are sums and conversions that need gigabytes of copy, output or tables. Copy that's nested more than 200,000 deep may overflow the stack.
