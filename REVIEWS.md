# Reviews

## 2027-01-08, at 99ffb14
**No bug was found.** Everything was tried from a separate program that imports the package.

- A new model, written in Python with Unicode's own capitals, agreed on 900,000 fits of 15,000 random pieces of copy. They had up to 6,000 drafts each, with all three marks, abbreviations, shared stops, odd fonts, many ties, 1 to 300 versions and small budgets. It also agreed on the best versions of 285 with 20 to 70 choices.
- On 32,000 more of that size, changing only the count, the budget or the box's height never gave answers that disagreed.
- On 420 with 300 to 3,000 parts in tight boxes, the worst fit took 3.3 s, and none took over 420 MB.
- A detail of 1.4 MB, 10,000 abbreviations, 1,500 sizes, thousands of duplicate choices, and choices, sizes and marks nested 200,000 deep all ended within seconds.

### For the owner to decide
Each of these was seen, and could hurt a user. All but 5 follow from what README.md or NOTES.md says.

1. **Punctuation can change a required price or rate, with no warning.** Required "Only £5" and then ".99" prints "Only £5.99". A field with "2", then "." and required "9% APR", prints "2.9% APR". Text "A.P.R." and then required ".9%" shares the stop, and prints "A.P.R.9%".
2. **So can characters that don't count as letters or digits.** These are all accepted: required "£5" and then "½", or a zero-width space and "0"; "五" before required "千円", which turns 1,000 yen into 5,000; and "s" after required "Café", if its accent is a separate character.
3. **Chinese, Japanese and Thai never wrap.** "新宿駅前に本日オープンしました。ぜひお越しください。" is 52 columns, and in a box 20 wide and 3 high nothing fits. An ideographic or zero-width space doesn't help. README.md says that these need no spaces, but that's only about running into required wording.
4. **Capitals leave out required parts, and change units.** Around "Now in " and a required town, they give "NOW IN Leeds", which is the open question in NOTES.md. In a plain field, "25 µg" becomes "25 ΜG", whose Greek capital reads as "MG".
5. **A font has to have a space, even if the copy has none,** and no page says so. Case 6 of the ticket on capitals has a font of "a to z, A to Z and é". With just those, both of its pieces of copy are refused for lacking U+0020, where the ticket has one refused for "É" and the other accepted. The test adds a space to that font. This isn't counted as a bug, since real fonts have one, and the ticket doesn't say "only".
6. **Pasted details can fail for reasons that a coordinator can't see.** With no-break spaces, "4 Market Street" is neither wrapped nor abbreviated, so nothing fits at 12 columns. "Stratford‐upon‐Avon" with U+2010 hyphens never breaks. A phone number inside direction marks fails with "the font has no glyph for U+202A".
7. **A blank plain field is accepted.** "Call ", a blank phone number and " now" give "Call now", at no penalty.
8. **Many optional `sized` parts can use up the default budget with no version.** With 33 of them in the text, each in 9 sizes, penalties in the thousands and a box under half the height that's wanted, the budget ran out after 3 s. Ten times the budget found five versions in 5 s.
9. **The budget doesn't limit all of the time on vast copy.** With 300,000 required wordings and a budget of 600,100, one version took 17 s, against 1.2 s for 100,000. A detail of 100,000 words with 10,000 abbreviations took 4 s at a budget of 10. A version of 4.4 GB panicked at the largest budget.

## 2027-01-08, a second review, at 2f5163e
**No bug was found.** This one looked at the limits, at Unicode as a whole, and at ordinary copy that makes the search work hard. It too used a separate program that imports the package.

- Another new model in Python agreed on 188,600 fits of 9,430 random pieces of copy, with numbers up to their limits: lengths and penalties of a billion, 65,535 units to the em, advances of 0 to 65,535, and the largest count and budget. Boxes were made to fit a draft exactly, and then one unit narrower or lower.
- Each of the 144,762 characters that Python knows was printed in and out of capitals, or refused as NOTES.md says. About 40,000 were put against required wording. The five that differed from Python have changed since its Unicode 14.
- Of 65,000 fits of realistic advertisements with 10 to 150 choices, in all three marks, six used up the default budget. All six had 100 choices or more, with penalties from 1 to 90,000. Hundreds of phrases that are kept together at a price gave no trouble.
- Copy of 8,100 to 20,000 lines had the best penalty that it was built to have. 2,000 tasks that shared one advertisement got the same answers as a loop. Copy nested 199,000 deep fitted inside a task.

### For the owner to decide
Each of these was seen. The first three aren't counted as bugs, since the versions weren't seen to be wrong and the result says when the budget ran out. But README.md warns of none of them.

1. **A `sized` part inside another makes the search far slower, and can leave it with no version.** Take a menu in the demo's font. Each dish is a heading in sizes 16, 14 and 12, and then five phrases in sizes 11, 10 and 9, each with an optional ending. The sizes cost 0, 3 and 8, and the endings 1 to 9.
   - With each heading before its dish's `sized` part, 50 dishes in a box 200 by 2,750 take 0.01 s. With it just inside that part, which allows the same versions, the budget runs out with none. With 20 dishes it's under 0.01 s against 0.4 s.
   - With three levels (the page, ten sections, and their headings and small print), the budget ran out with 45 choices of wording, besides the sizes. Ten times the budget finished each of four such fits within 10 s.
2. **So can a tiny size for `Advert.new`, even if nothing is set in it.** Take five `sized` blocks at ems of 8,000 to 10,000, with 150 optional phrases in all, and a box 150,000 by 1,050,000. With an em of 8,000 for `Advert.new`, five versions take under 0.01 s. With the em and line height of 1 from README.md's example, the budget runs out with none.
3. **Listing every version gets slow quickly.** Take "Pizza" and some optional words that all fit, as if head office wanted each wording for approval. The 16,384 versions of 14 words take 0.13 s, and the default budget stops at about 17,800. At the largest budget, the 131,072 of 17 words take 15 s, and the 262,144 of 18 take 99 s. SPEC.md asks only for the best few.
4. **Abbreviations miss some ordinary addresses, and catch some names.** "Street" isn't shortened in "HIGH STREET", "High Street,Leeds", "High Street/Mill Road" or before a closing quotation mark, nor "Saint" in "(Saint Mary Street)". So a coordinator can lose the versions that would have fitted. The town in "Street, Somerset" becomes "St., Somerset". All of that follows from NOTES.md.
5. **More pasted characters that a coordinator can't see.** A soft hyphen takes a column in the monospaced font and never breaks, so "Stratford" with one doesn't fit 9 columns. A vertical tab, which some word processors use for a line break, fails as a missing glyph. A required field of just U+2800, the blank Braille pattern, isn't counted as blank.
