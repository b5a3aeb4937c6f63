# Notes

## What must always hold
1. Any real text that the same operations produce fits the description that I got. "Always" is true of every text that fits, and "never" is true of none.
2. If my inputs are fully known, I get the exact ordinary result, and no answer is "maybe". Nor do I get "maybe" where README.md promises "always" or "never".
3. Alternatives keep all of the beginning and ending that they have in common.
4. If I build a text by joining and choosing, I get "never" for each first character, last character and pair that no real text has. Cutting or trimming it never brings a pair back.
5. A cleaned text never contains a removed character, nor one that it couldn't have before. Removing characters that a text can't have changes nothing.
6. Removing or trimming only leaves a text maybe empty if it may already be empty, may be just one of those characters, or has a chain of pairs through them alone from a first character to a last. Widening two texts that can't be empty gives one that can't be empty.
7. Text that grows in a loop settles, on a description that holds after any number of rounds.
8. If my text starts with a limit, and every branch of my loop either cuts it to a limit or doesn't raise its description's upper limit, the result keeps the largest of those limits. If that loop settles within some fixed bounds, it also passes a check against them, and its upper limit is as tight.
9. If my loop's check insists on "always" or "never", and would refuse a real round's text, the loop fails.
10. A printed description is one line with no control characters, and two different known texts never print alike.

## Other rules
- `uses_only` also says "never" if a text can't be empty, and the alphabet has none of its first characters, or none of its last.
- Two descriptions stand for independent texts, so an unknown text only maybe equals itself.
- A slice whose start is past its end is empty. Positions can't be negative: `last` and `drop_last` count from the end.
- A length's upper limit that would pass 2^56 becomes "no limit", and its lower limit stops at 2^56. No real text is that long.
- If a loop is still wearing away a known end after 64 rounds, `settle` forgets half of that end in each further round. Its result may then keep less of the end than it could.
- If a step refuses the start, the loop fails with that error. Any other loop that fails gives the step's error for the last description that `settle` came to, whose length may go past the first real text that's refused.
- If a step says less about a text once that text has an upper limit, as an inner loop very rarely does of an end or the lower limit, `settle` keeps the upper limit, and gives up what it must to stay stable.
