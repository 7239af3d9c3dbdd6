# Reviews

## 2027-01-08, at 99ffb14
**No bug was found.** Everything was tried from a separate program that imports the package.

- A new model, written in Python with Unicode's own capitals, agreed on 900,000 fits of 15,000 random pieces of copy. They had up to 6,000 drafts each, with all three marks, abbreviations, shared stops, odd fonts, many ties, 1 to 300 versions and small budgets. It also agreed on the best versions of 285 with 20 to 70 choices.
- On 32,000 more of that size, changing only the count, the budget or the box's height never gave answers that disagreed.
- On 420 with 300 to 3,000 parts in tight boxes, the worst fit took 3.3 s, and none took over 420 MB.
- A detail of 1.4 MB, 10,000 abbreviations, 1,500 sizes, thousands of duplicate choices, and choices, sizes and marks nested 200,000 deep all ended within seconds.

### For the owner to decide
Each of these was seen, and could hurt a user. All but 5 follow from what README.md or NOTES.md says.

1. **Punctuation can change a required price or rate, with no warning.** Required "Only £5" and then ".99" prints "Only £5.99". A field with "2", then "." and required "9% APR", prints "2.9% APR". Text "A.P.R." and then required ".9%" shares the stop, and prints "A.P.R.9%".
2. **So can characters that don't count as letters or digits.** These are all accepted: required "£5" and then "½", or a zero-width space and "0"; "五" before required "千円", which turns 1,000 yen into 5,000; and "s" after required "Café", if its accent is a separate character.
3. **Chinese, Japanese and Thai never wrap.** "新宿駅前に本日オープンしました。ぜひお越しください。" is 52 columns, and in a box 20 wide and 3 high nothing fits. An ideographic or zero-width space doesn't help. README.md says that these need no spaces, but that's only about running into required wording.
4. **Capitals leave out required parts, and change units.** Around "Now in " and a required town, they give "NOW IN Leeds", which is the open question in NOTES.md. In a plain field, "25 µg" becomes "25 ΜG", whose Greek capital reads as "MG".
5. **A font has to have a space, even if the copy has none,** and no page says so. Case 6 of the ticket on capitals has a font of "a to z, A to Z and é". With just those, both of its pieces of copy are refused for lacking U+0020, where the ticket has one refused for "É" and the other accepted. The test adds a space to that font. This isn't counted as a bug, since real fonts have one, and the ticket doesn't say "only".
6. **Pasted details can fail for reasons that a coordinator can't see.** With no-break spaces, "4 Market Street" is neither wrapped nor abbreviated, so nothing fits at 12 columns. "Stratford‐upon‐Avon" with U+2010 hyphens never breaks. A phone number inside direction marks fails with "the font has no glyph for U+202A".
7. **A blank plain field is accepted.** "Call ", a blank phone number and " now" give "Call now", at no penalty.
8. **Many optional `sized` parts can use up the default budget with no version.** With 33 of them in the text, each in 9 sizes, penalties in the thousands and a box under half the height that's wanted, the budget ran out after 3 s. Ten times the budget found five versions in 5 s.
9. **The budget doesn't limit all of the time on vast copy.** With 300,000 required wordings and a budget of 600,100, one version took 17 s, against 1.2 s for 100,000. A detail of 100,000 words with 10,000 abbreviations took 4 s at a budget of 10. A version of 4.4 GB panicked at the largest budget.
