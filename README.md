# copyfit

Finds the best wordings of an advertisement that fit its space. Head office writes the copy once, with a penalty for each abbreviation, omission or smaller type size. A local coordinator gives a town, an address and a box, and gets the least penalized few versions, with their line breaks.

Add it to your project with `stet add PATH/TO/THIS/FOLDER ads/copyfit`.

```stet
import ads/copyfit {
  Abbreviation, Advert, Details, Font, Space, TypeSize, abbreviated, field, optional, required,
  sequence, text,
}

fn main() {
  // Head office. With this font and size, a space is measured in columns and lines.
  wording = sequence([
    required("Rosa's Pizza"),
    optional(text(" is now open"), 4),
    text(" at "),
    field("address", [Abbreviation { full: "Street", short: "St", penalty: 1 }]),
    text(", "),
    abbreviated("Monday to Saturday", "Mon-Sat", 2),
    text("."),
  ])
  advert = Advert.new(wording, Font.monospaced(), TypeSize { em: 1, line_height: 1 })

  // A coordinator.
  details: Details = Map.of_pairs([("address", "4 Market Street")])
  match advert.fit(Space { width: 28, height: 2 }, details, count: 2) {
    :found(versions) => for version in versions {
      Console.print("{version.penalty}: {version.lines.map(line => line.text).join(" / ")}")
    }
    :nothing_fits => Console.print("Nothing fits.")
    :out_of_budget(_) => Console.print("The budget ran out.")
  }
}
```
```text
2: Rosa's Pizza is now open at / 4 Market Street, Mon-Sat.
3: Rosa's Pizza is now open at / 4 Market St, Mon-Sat.
```

demo/ has a fuller advertisement, in a proportional font and several sizes. Build it with `stet build demo/main.stet -o tmp/demo`, and run `tmp/demo`.

## Building the copy

| Call | What it writes |
|-|-|
| `text(wording)` | Wording, which wraps at its spaces. No space is added between parts. |
| `required(wording)` | Wording that every version has to have. |
| `field(name, abbreviations)` | A coordinator's detail, which the abbreviations, if you give any, may shorten. |
| `required_field(name)` | A detail that every version has to have in full. |
| `line_break()` | The end of a line. |
| `sequence([a, b])` | Each part in turn. |
| `choose([(a, 0), (b, 3)])` | One of the parts, at its penalty. |
| `abbreviated(full, short, penalty)` | The full wording, or the short one at a penalty. |
| `optional(part, penalty)` | The part, or nothing at a penalty. |
| `sized([(large, 0), (small, 5)], part)` | The part on lines of its own, in one of the sizes. |

`Advert.new(part, font, size)` compiles it. It fails if some choices would leave out required wording, a choice is empty, an abbreviation is blank or the font lacks a character.

Lengths are whole numbers in a unit of your choice, such as hundredths of a point. Lengths and penalties go up to 1,000,000,000. An advertisement has one font, and a line's width is the sum of its characters' advances, so set the result without kerning or ligatures.

## Fitting it

`advert.fit(space, details, count = 3, budget = 10_000_000)` returns one of these:

| Outcome | Meaning |
|-|-|
| `:found(versions)` | The best `count` versions, or all of them if fewer fit. |
| `:nothing_fits` | No version fits. |
| `:out_of_budget(versions)` | The search wasn't finished. Any versions that it had found are still the best. |

Versions are in order of total penalty. A tie is settled at the first choice where two versions differ, in favor of the alternative that's listed first. `fit` fails if a detail is missing or has a character that the font lacks.

The budget counts the machine's steps, up to 4,000,000,000. In trials, searches that used all of the default took up to 2.6 seconds and 270 MB. These times are from bench/, for the best five versions on one core:

| Copy | Time |
|-|-|
| One word | 0.3 µs |
| The demo | 6 µs |
| A franchise's campaign, with 15 to 150 choices | 15 µs a fit, and 1.3 MB in all |
| 200 choices | 1 to 2 ms, or 9 ms if their penalties run to a million |
| 1,000 choices | 30 to 60 ms |
| 100 choices, with 20 optional `sized` parts in the middle of the text | 30 ms |
| Five times as many of both | 1.6 s |

## How it works

The copy is compiled to bytecode (src/bytecode.stet), and a coordinator's details are copied in where it calls for them. The machine (src/machine.stet) forks at each choice. A fork copies a few numbers, and shares its parent's frames and output. Waiting branches stay in the order of their choices, in a queue that finds the first of the cheapest (src/queue.stet).

A branch's cost is what it has paid, and the least that it will have to pay for the rest of the copy to fit (src/forecast.stet). That's read from tables of the room that the rest needs at each penalty, which are filled backwards through the code before the search (src/tables.stet). The forecast is never too high, so the answers are the same as without it. It's usually exact, so the machine goes straight to each version. A space that's far too small or has plenty of room needs no tables (src/area.stet).

The forecast is too low if the penalties add up to many thousands, or if a `sized` part may be left out from the middle of a paragraph. Then the search takes wrong turnings, and starts to record its states. Before each choice, a branch is dropped if it repeats a better one, or if `count` better ones got there with at least as much room left (src/seen.stet).

## What's proved, checked and tested

- **Checked on every call:** the versions are in order of penalty, fit the box and contain the required wording. The check reads the finished lines, and panics if they're wrong. It's proved that `fit` returns nothing that hasn't passed it. The check itself, and the font's measuring, are only tested.
- **Proved, about setting a word (src/layout.stet):** converting the box's width to font units loses nothing. A word is never set past the box's right edge or foot, or over the word before it, and is never refused if it would fit on a new line. A word that comes in two pieces ends up where it would if it came whole, and two words that are put on a line together end up where they would one at a time. If one branch is ranked as having at least as much room as another, a word that fits after the other fits after it too, and it keeps its lead after that word or a line break. The same goes for a piece that's added to last words of equal width.
- **Only tested:** that the versions are the best ones, ties go to the earlier choice, none is repeated, the wording is all approved, and "nothing fits" is true. Those rest on the forecast never being too high, which is only tested too. The tests compare the machine with a plain version that tries every combination of choices, on random copy and at many budgets. On larger copy they compare it with itself with no forecast, and test/campaign.sh compares a whole campaign with what it found before it had one. Refusing copy that could leave out required wording is tested by examples.
