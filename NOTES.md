# Notes

## Rules that must always hold
1. Nothing that I'm given overflows my box as it's printed, in width or in height.
2. Every version has all the required wording, unchanged, and no letter or digit runs into it. Copy is refused for that only if some way of making its choices does, with any field counting as a letter. A required detail that's been cleaned counts as unchanged.
3. I get the best versions that fit as they're printed: in order of total penalty, with ties going to the earlier choice, and with none skipped.
4. I never get the same version twice, or wording that head office didn't approve.
5. I'm told that nothing fits only if nothing does. If the budget ran out, I'm told that instead.
6. A search's time and memory are bounded by the budget and the size of the copy with my details filled in, whatever the penalties and however many versions I ask for.
7. Where a part or an abbreviation brings two full stops together, I get one. Required wording that shares its stop is unchanged.
8. A line ends only where head office allows: never inside a kept part, and inside a word only at a breakable hyphen.
9. When I join a version's lines as they say, I get just the approved wording, with no space gained or lost.
10. Nothing outside a `capitals` mark is put in capitals, even the same field.
11. Cleaning changes only the characters that README.md lists, and only in details and the full wording of abbreviations.

## Other rules
These are the ones that neither SPEC.md nor README.md gives.

### Wording
- Any run of ASCII white space is set as one space, in required wording too, and a newline is never a line break, even in a kept part. It's dropped from the ends of a detail, and left aside at the ends of a kept part. Any other space is part of a word, so it's kept, and may have a line to itself.
- A required field or a side of an abbreviation is blank if it has only white space of any kind and characters that Unicode calls invisible, such as a zero-width space or a byte order mark.
- The letters are Unicode's categories Lu, Ll and Lt, and the digits are Nd. So "ǅ" counts, and "º", "²", "Ⅷ", a combining accent and a zero-width character don't. They're judged as they're printed, so in capitals "ǰ" doesn't end in a letter, since it becomes "J" and a combining accent.
- Required wording may be wrapped wherever other wording may, and set in any size that head office allows.

### Lines
- Only "-" can be a breakable hyphen, and no other dash. Those in a breakable field's abbreviations are breakable too.
- A line is never empty. If all the copy may be left out, a version with no lines fits any box.
- A line is as tall as its `line_height`, even if that's less than its `em`.
- An emoji that's made of several characters is as wide as the sum of their advances. So the monospaced font gives "☎️" one column, where some terminals give it two.

### Refusals
- Copy with several faults is refused for a line break or a sized part inside a kept part before any other, and for running into required wording only if it has no other. If two required wordings run into each other, the refusal names the first.
- No font has control characters, line separators or marks that change the direction of text, so any that aren't cleaned out are refused.

### The search
- Duplicate states are dropped once a dozen turns have ended without a version.
- A budget gives the same result on every computer, though the steps that a search takes may change from one release to the next. Words cost steps whether or not they fit, and so does writing out each version and checking it for required wording. Making the forecast doesn't, but a small budget allows only a coarse one.
- A budget above the default gives a very hard search more steps, but no more memory for its forecast, unless the copy is very long.

### Versions and details
- A version is a run of words as they're printed, each in a type size. Two sets of choices that give the same words in the same sizes are one version, even if they break the lines differently, and it comes with the penalty and the lines of the first that fits.
- Required wording that's in one alternative has to be marked as required in the others too, or outside the choice.
- Every field needs a value, even if the best version leaves it out. Only a required one can't be blank. Details that no field uses are ignored.
- An abbreviation matches whole words in the same case, which may be followed by any of `, . ; : ! ? )`. In a tie, the words in full come first, and then the abbreviations in the order given.
