# Reviews

## 2027-01-09, at f25a9b1 (after `remove`)
"Letters" is 1 to 8 of a to z.

### What I tried
- About 6 million random programs that mix every call, including nested loops and widening, against real strings. No real text failed to fit, no "always" or "never" was wrong, and nothing panicked.
- On the same programs: the ticket's three "must hold" rules, the ends and separators that `remove` keeps, that a cut or a join brings no pair back, and that loops of the two kinds in README.md keep their limit. All held.
- By hand: GUIDs, paths, overlapping ends, lengths near 2^56, the edges of Unicode, and printing control characters.
- Time and memory, with up to a million known characters, 10,000 parts and scattered alphabets.

### Bugs
**1. A cleaned text may be empty, though it surely contains a character that stays.**
- Input: "-" + letters + "-" + letters + "-", with "-" removed. Or a GUID in braces, "{" + 8, 4, 4, 4 and 12 hex digits with "-" between them + "}", with "{", "}" and "-" removed.
- Right answer: it never equals "", and "/" + that + "/" never contains "//". The ticket says that a text which surely "contains a character that stays can't become empty", and README.md gives a lower limit of 1 if "some character surely stays". This doesn't rest on anything forgotten: the first description admits no text of hyphens alone, since it's at least 5 long and never contains "--". (I read "a character that stays" as any of those that stay, as the program does for the first and last character.)
- What it did: `[a-z]* (length 0 to 17)` and `[0-9a-f]* (length 0 to 36)`. Both questions get "maybe", which is the "//" warning that the owner wants to avoid. Removing the GUID's braces first, and its hyphens in a second call, gives "never".
- The same happens to `letters.either("(" + letters + ")")` with "(" and ")" removed, and to `settle("(" + letters + ")", text => text.remove(Alphabet.of("()")))`. Each has a length of 0 to 10, where one removal from "(" + letters + ")" gives 1 to 8.

**2. `remove` is slow, and takes gigabytes, on text that README.md says is quick.** Under Cost, it's "only slow if a literal between unknown pieces has thousands of both" kept and removed characters, and takes 2 seconds for 100,000. Each literal below has 100,000 random characters from U+4E00 to U+9C1F. It stands between two pieces of letters, except in the last row.

| Literal | Call | What it did |
|-|-|-|
| All 20,000 are equally likely, with a space before one in 5 | Remove just the space | 4 s and 2.8 GB |
| 6,000 scattered ones, the nth about 1/n as common as the first, as in prose, with a space before one in 8 | `settle`, where a round either leaves the text alone, or adds " " + letters, removes the space and takes the first 200,000 | 17 s and 1 GB. Without the removal, 0.1 s and 14 MB |
| The same with 10,000, and a space before one in 5 | The same loop | 29 s and 1.3 GB |
| All 20,000 are equally likely | Remove the lower half of them, or every other one | 21 s, or 37 s |
| The same, as `literal(text).either(literal(""))`, with no unknown piece | Remove the lower half | 21 s |

The right answer is a fraction of a second where one character is removed, and about 2 seconds where half are, or else a Cost section that warns of these. Only large templates in a script with thousands of characters are hit.

### For the owner to decide
Each of these gives "maybe" for a safe template. None is unreliable, and README.md or NOTES.md allows each.
- **A folder with removed characters on both sides warns about "//".** Letters + "/\_\_tests\_\_/" + letters, with "\_" removed, maybe contains "//". It never did before the removal, and the cleaned folder is known to be "/tests/". Should the pairs of a known literal be cleaned exactly?
- **Separators that are surely removed don't lower the upper limit.** A UUID without braces, with "-" removed, has a length of 1 to 36, and so only maybe fits 32. Letters + "-" + letters only maybe fits 16. Fitting a limit is a common reason to clean a name.
- **A loop that adds characters and removes them again can lose its limit.** From letters, adding 1 to 3 digits and removing the digits settles on "length 1 or more". From "0" repeated 2 to 3 times, adding "-" and removing it settles on 2 to 4. No real round lengthens the text, so rule 8 in NOTES.md reads as if these keep their limits. README.md only promises that for a step that never raises the description's upper limit.
- **Ends count as overlapping whenever the lower limit is too low for both.** "my-" + 3 to 8 letters + ".txt", widened with the same of 2 to 8 letters, with "-" removed, has a length of 4 to 14. Those ends can't really overlap, and they keep 6. "a" + 1 to 5 hyphens + "b", with "-" removed, only maybe equals "ab".

## 2027-01-09, at 350b956 (a second look)
The code is the same as in the review above, so its bugs are still open. "Letters" is 1 to 8 of a to z, and "digits" is 1 to 3 of 0 to 9, unless other lengths are given.

### What I tried
All of it was from another package, which imported this one with `stet add`. README.md's four examples pass there.
- Steps that fail, by hand and in 150,000 random loops. That found the bug below.
- 500,000 random programs without `remove` or `widen`, against the package as it was before separators (bb81cee) and before `remove` (0d9fa6f). No definite answer was lost, and no limit loosened.
- The same text built in two ways, 150,000 times each: `join` against `followed_by`, and alternatives in another order. The answers were the same. Joining "", choosing between a text and itself, and a loop that does nothing lost none.
- 100,000 programs that join, choose and repeat, against an exact model of their first characters, last characters, pairs and sure characters. 100,000 trims, for the sure parts that they should keep. All agreed.
- 20,000 loops with known ends of up to 270 characters, more than 64 rounds can wear away, and cuts of up to nearly 2^56. Each kept its limit.
- Printing every character up to U+FFFF, and cutting text with combining marks, emoji and NUL.
- Time and memory on long runs of `if`s and loops, loops nested 9 deep, 10,000 inner literals, and alphabets of thousands of scattered characters.

### Bugs
**1. `settle` fails on a length that it only guessed.** NOTES.md says: "If a step fails on an upper or lower limit that `settle` only guessed, that limit is passed over, and the loop doesn't fail." A checker meets this if its step reports an error for a text that may be too short or too long. It then rejects a safe template.
- Input: start with exactly 10 letters. The step fails unless `text.has_length(Bounds.at_least(2))` is `:always`, and otherwise returns `text.drop_last(5)` + exactly 2 digits.
- Right answer: `[0-9a-z]* (length 2 to 10)`, which is what `settle` gives without the check. The real lengths are 10, 7, 4, 2, 2 and so on, so no round is refused.
- What it did: it called the step on `[0-9a-z]* (length 0 to 10)`, and failed with the step's error. Of the random loops, 132 failed like this when their step asked for just the lower limit that they settle on. None did when it asked for no more than 1.
- The upper limit does the same, if "no limit" counts as a guess, as I think it should. Start with "id". The step fails unless `text.has_length(Bounds.at_most(63))` is `:always`, and otherwise returns the first 12 of the text + "-" + digits. No real text passes 12, and without the check the result has a length of 2 to 12. With it, `settle` called the step on `"id" [\-0-9]* (length 2 or more)`, and failed. 14,000 of the random loops failed like this.

### For the owner to decide
None of these gives a wrong "always" or "never".
- **Stripping a path's last slash makes it maybe empty.** "/" + letters + "/" + letters + "/", after `trim_end` of "/", is `[/a-z]* (length 0 to 18)`. It only maybe starts with "/", and maybe equals "", though before the trim it was at least 5 long and never contained "//". `trim_start` and `trim` also allow the empty text, and so does `trim()` of " " + letters + " " + letters + " ". So "/" + that + "/" warns about "//". This is bug 1 of the review above, but for trimming. I don't count it as a bug, since the ticket on separators only asked about a text that starts or ends with something else. But README.md says, under "What's only tested", that trimming "never empties a text that surely has something else", which a user could take to cover this.
- **Dropping one known separator warns about a double one.** "/" + letters + "/" + letters, after `drop_first(1)`, maybe starts with "/", so "x/" + that maybe contains "//". With `trim_start` of "/" instead, it never does. Likewise, a loop that adds letters + "," never contains ",,", but maybe ends with "," after `drop_last(1)`. README.md names this as "what a cut or a trim uncovers". Dropping the last comma is a common way to end a list.
- **A step that refuses large limits loses its small one.** Start with "id", and let a round either leave the text alone or take the first 12 of the text + "-" + digits. If the step also fails when `text.length.max` is a number above 100, the result has a length of "2 or more", and not 2 to 12. "What's proved" leaves out steps that fail, but rule 8 in NOTES.md and "A loop's length limit" don't.
- **Choosing among many words in a large script is slow, one `either` at a time.** With words of 3 characters, out of 6,000 CJK ones that are as unevenly common as in prose, 10,000 words took 3 s, 30,000 took 18 s and 100,000 took 85 s. Choosing between halves of the same lists took 0.03, 0.1 and 0.3 s, and 100,000 ASCII words one at a time took 0.2 s. Cost says to use `join` for many parts, but there's no such call or advice for many alternatives.
