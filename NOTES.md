# Notes

## Open questions about the spec
- **What is a version?** Here it's a run of words, each in a type size. Two sets of choices that give the same words in the same sizes are one version, even if they break the lines differently, and it comes with the penalty and the lines of the first that fits.
- **What does the budget count?** Here it's the machine's steps, which bound both time and memory, and give the same result on every computer.
- **May required wording be wrapped?** Here it may, at its spaces, and it may be set in any size that head office allows.

## Rules that must always hold
1. Nothing that I'm given overflows my box, in width or in height.
2. Every version has all the required wording, unchanged.
3. I get the best versions: in order of total penalty, with ties going to the earlier choice, and with none skipped.
4. I never get the same version twice, or wording that head office didn't approve.
5. I'm told that nothing fits only if nothing does. If the budget ran out, I'm told that instead.
