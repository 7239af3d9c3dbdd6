# Notes

## Open questions about the spec
None.

## Rules that must always hold
1. Nothing that I'm given overflows my box as it's printed, in width or in height.
2. Every version has all the required wording, unchanged, and no letter or digit runs into it. Copy is refused for that only if some way of making its choices does, with any field counting as a letter. A required detail that's been cleaned counts as unchanged.
3. I get the best versions that fit as they're printed: in order of total penalty, with ties going to the earlier choice, and with none skipped.
4. I never get the same version twice, or wording that head office didn't approve.
5. I'm told that nothing fits only if nothing does. If the budget ran out, I'm told that instead.
6. A search's time and memory are bounded by the budget and the size of the copy with my details filled in, whatever the penalties and however many versions I ask for.
7. Where a part or an abbreviation brings two full stops together, I get one. Required wording that shares its stop is unchanged.
8. A line ends only where head office allows: never inside a kept part, and inside a word only at a breakable hyphen.
9. When I join a version's lines as they say, I get just the approved wording, with no space gained or lost.
10. Nothing outside a `capitals` mark is put in capitals, even the same field.
11. Cleaning changes only the characters that README.md lists, and only in details and the full wording of abbreviations.

## Other rules
The owner has settled these ten:
- An emoji that's made of several characters is as wide as the sum of their advances. So the monospaced font gives "☎️" one column, where some terminals give it two.
- The copy and the details have no limits, though vast ones can panic.
- A version is a run of words as they're printed, each in a type size. Two sets of choices that give the same words in the same sizes are one version, even if they differ in their marks or break the lines differently, and it comes with the penalty and the lines of the first that fits.
- A branch costs the penalty that it has paid, and what it's certain to pay for the rest of the copy to fit.
- Duplicate states are dropped once a dozen turns have ended without a version. A repeated version is always dropped.
- The budget counts the machine's steps, which bound both time and memory, and give the same result on every computer. Words cost steps whether or not they fit, and so does writing out each version and checking it for required wording. Filling in the details isn't counted. Nor is making the forecast, but a small budget allows only a coarse one. The steps that a search takes may change from one release to the next.
- The forecast may take the memory that the default budget allows, 160 MB, unless the copy is very long. A larger budget doesn't raise that, so a very hard search gets more steps but no sharper forecast.
- Required wording may be wrapped wherever other wording may, and set in any size that head office allows.
- A line may end after a breakable hyphen that's a kept part's last character.
- Capitals don't reach required wording or required fields, which stay as typed.

The rest are the program's own:
- Lines break only at ASCII white space and at a breakable "-", and never at another dash or a no-break space. Wording that can't be broken and is wider than the box doesn't fit.
- The hyphens in a breakable field's abbreviations are breakable too.
- The white space that's left aside at the ends of a kept part is ASCII's. A newline in a kept text or detail is a space, and isn't refused as a line break.
- Copy with a line break or a sized part inside a kept part is refused for that, whatever other faults it has.
- Any run of ASCII white space, including a newline, is set as one space, in required wording too. It's dropped from each end of a detail. Any other space is part of a word, so it's kept, and may have a line to itself.
- Each line takes as much as fits, up to a place where it may end, and is never empty.
- A line is as tall as its `line_height`, even if that's less than its `em`.
- If all the copy may be left out, a version with no lines fits any box.
- Required wording that's in one alternative has to be marked as required in the others too, or outside the choice. The same words as plain `text` don't count.
- For running into required wording, the letters and digits are Unicode's categories Lu, Ll, Lt and Nd. So "ǅ" counts, and "º", "²", "Ⅷ", a combining accent and a zero-width character don't. The letters around a breakable hyphen are the same, without Nd.
- In capitals, those letters are the ones that are printed. So "ǰ" no longer ends in one, since its capital is "J" and a combining accent.
- If two required wordings run into each other, the refusal names the first. Copy that has another fault too is refused for that one.
- Every field needs a value, even if the best version leaves it out. Only a required one can't be blank. Details that no field uses are ignored.
- A required field or a side of an abbreviation is blank if it has only white space and characters that Unicode calls invisible, such as a zero-width space or a byte order mark.
- An abbreviation matches whole words in the same case, which may be followed by any of `, . ; : ! ? )`. In a tie, the words in full come first, and then the abbreviations in the order given.
- No font has control characters, line separators or marks that change the direction of text, so any that aren't cleaned out are refused.
