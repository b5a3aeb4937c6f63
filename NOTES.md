# Notes

## Open questions
- Should a loop fail if its step refuses some lengths, but accepts a wider description that has them? One step refuses upper limits above 100, lets "no limit" through, and adds a character. A real round would be refused, but the loop settles with no limit. I kept that, since a guessed limit mustn't fail a loop, and rule 13 is about checks that refuse the wider description too.
- Should a choice keep a part that two different inner literals share? An end that now survives a trim becomes part of the literal that's joined to it. So a choice between letters + "/api" + a trimmed path and letters + "/api" + digits has the literals "/api/" and "/api", and only maybe contains "/api", where it always did while that end was lost. I kept the end, and left choices as README.md has them.
- Should a trim tighten a text whose end can't have padding? README.md says that it changes nothing, and I kept that. But a short drop now rules out more first characters, so after a drop and a removal that leave only the empty text, a trim can very rarely keep a length of 0 to 1, where it gave "".

## What must always hold
1. Any real text that the same operations produce fits the description that I got.
2. "Always" is true of every text that fits, and "never" is true of none.
3. If my inputs are fully known, I get the exact ordinary result, and no answer is "maybe".
4. Alternatives keep all of the beginning and ending that they have in common.
5. Text that grows in a loop settles, on a description that holds after any number of rounds.
6. A definite answer stays definite: where README.md says when I get "always" or "never", I don't get "maybe".
7. A printed description is one line with no control characters, and two different known texts never print alike.
8. If my text starts with a limit, and every branch of my loop either cuts it to a limit or doesn't raise its description's upper limit, the result keeps the largest of those limits.
9. If I build a text by joining and choosing, I get "never" for each first character, last character and pair that no real text has. Cutting or trimming it never brings a pair back.
10. A cleaned text never contains a removed character, nor one that it couldn't have before.
11. Removing characters that a text can't have changes nothing.
12. Widening two texts that can't be empty gives one that can't be empty.
13. A loop of the kind in 8 passes a check against fixed bounds if it settles within them without the check, and its upper limit is as tight. A loop whose check would refuse a real round's text fails.
14. Removing or trimming only leaves a text maybe empty if it may already be empty, may be just one of those characters, or has a chain of pairs through them alone from a first character to a last.

## Other rules
- `uses_only` also says "never" if a text can't be empty, and the alphabet has none of its first characters, or none of its last.
- Two descriptions stand for independent texts, so an unknown text only maybe equals itself.
- A slice whose start is past its end is empty. Positions can't be negative: `last` and `drop_last` count from the end.
- A length's upper limit that would pass 2^56 becomes "no limit", and its lower limit stops at 2^56. No real text is that long.
- If a loop is still wearing away a known end after 64 rounds, `settle` forgets half of that end in each further round. Its result may then keep less of the end than it could.
- A loop that fails gives the step's error for the last description that `settle` came to, whose length may go past the first real text that's refused.
- If a step says less about a text once that text has an upper limit, as an inner loop very rarely does of an end or the lower limit, `settle` keeps the upper limit, and gives up what it must to stay stable.
- For `remove`, a text can have just the characters of `possible_chars()`, and its ends can't overlap if its lower limit has room for both.
- If a text has no upper limit and its ends may overlap, removing all that's between them only gives it one if that's no more than its lower limit was. A larger one could pass a loop's limit.
