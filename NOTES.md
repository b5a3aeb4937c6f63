# Notes

## What must always hold
1. Any real text that the same operations produce fits the description that I got.
2. "Always" is true of every text that fits, and "never" is true of none.
3. If my inputs are fully known, I get the exact ordinary result, and no answer is "maybe".
4. Alternatives keep all of the beginning and ending that they have in common.
5. Text that grows in a loop settles, on a description that holds after any number of rounds.
6. A definite answer stays definite: where README.md says when I get "always" or "never", I don't get "maybe".
7. A printed description is one line with no control characters, and two different known texts never print alike.
8. If my text starts with a limit, and every branch of my loop either cuts it to a limit or doesn't lengthen it, the result keeps the largest of those limits.
9. If I build a text by joining and choosing, I get "never" for each first character, last character and pair that no real text has. Cutting or trimming it never brings a pair back.

## Other rules
- Repeating adds a pair for each last character with each first one, if there can be two copies.
- Cutting and trimming add no pair, and the end that they don't work on gains no character. A cut that can't remove anything changes nothing, and nor does trimming an end that can't have padding.
- A trimmed end never has padding there. A text that surely starts or ends with something other than padding is never trimmed to nothing.
- A loop whose rounds only add text or leave it alone loses nothing that's ruled out, and no single character that's surely there.
- Literal text that was joined in is always contained, with neighboring literals as one. That lasts through joining, repeating at least once, and trimming if the part has no padding. Alternatives keep each character that both always contain.
- Two descriptions are never equal if one always contains a character that the other can't have, or if one can't be empty and they share no first character, or no last.
- Two descriptions stand for independent texts, so an unknown text only maybe equals itself.
- A slice whose start is past its end is empty. Positions can't be negative: `last` and `drop_last` count from the end.
- A length's upper limit that would pass 2^56 becomes "no limit", and its lower limit stops at 2^56. No real text is that long.
- If a loop is still wearing away a known end after 64 rounds, `settle` forgets half of that end in each further round. Its result may then keep less of the end than it could.
- If a step fails on an upper limit that `settle` only guessed, that limit is passed over, and the loop doesn't fail.
- If a step says less about a text once that text has an upper limit, as an inner loop very rarely does of an end or the lower limit, `settle` keeps the upper limit, and gives up what it must to stay stable.
