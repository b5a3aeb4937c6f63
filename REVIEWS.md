# Reviews

## 2027-01-09, at f25a9b1 (after `remove`)
"Letters" is 1 to 8 of a to z.

### What I tried
- About 6 million random programs that mix every call, including nested loops and widening, against real strings. No real text failed to fit, no "always" or "never" was wrong, and nothing panicked.
- On the same programs: the ticket's three "must hold" rules, the ends and separators that `remove` keeps, that a cut or a join brings no pair back, and that loops of the two kinds in README.md keep their limit. All held.
- By hand: GUIDs, paths, overlapping ends, lengths near 2^56, the edges of Unicode, and printing control characters.
- Time and memory, with up to a million known characters, 10,000 parts and scattered alphabets.

### Bugs
**1. A cleaned text may be empty, though it surely contains a character that stays.**
- Input: "-" + letters + "-" + letters + "-", with "-" removed. Or a GUID in braces, "{" + 8, 4, 4, 4 and 12 hex digits with "-" between them + "}", with "{", "}" and "-" removed.
- Right answer: it never equals "", and "/" + that + "/" never contains "//". The ticket says that a text which surely "contains a character that stays can't become empty", and README.md gives a lower limit of 1 if "some character surely stays". This doesn't rest on anything forgotten: the first description admits no text of hyphens alone, since it's at least 5 long and never contains "--". (I read "a character that stays" as any of those that stay, as the program does for the first and last character.)
- What it did: `[a-z]* (length 0 to 17)` and `[0-9a-f]* (length 0 to 36)`. Both questions get "maybe", which is the "//" warning that the owner wants to avoid. Removing the GUID's braces first, and its hyphens in a second call, gives "never".
- The same happens to `letters.either("(" + letters + ")")` with "(" and ")" removed, and to `settle("(" + letters + ")", text => text.remove(Alphabet.of("()")))`. Each has a length of 0 to 10, where one removal from "(" + letters + ")" gives 1 to 8.

**2. `remove` is slow, and takes gigabytes, on text that README.md says is quick.** Under Cost, it's "only slow if a literal between unknown pieces has thousands of both" kept and removed characters, and takes 2 seconds for 100,000. Each literal below has 100,000 random characters from U+4E00 to U+9C1F. It stands between two pieces of letters, except in the last row.

| Literal | Call | What it did |
|-|-|-|
| All 20,000 are equally likely, with a space before one in 5 | Remove just the space | 4 s and 2.8 GB |
| 6,000 scattered ones, the nth about 1/n as common as the first, as in prose, with a space before one in 8 | `settle`, where a round either leaves the text alone, or adds " " + letters, removes the space and takes the first 200,000 | 17 s and 1 GB. Without the removal, 0.1 s and 14 MB |
| The same with 10,000, and a space before one in 5 | The same loop | 29 s and 1.3 GB |
| All 20,000 are equally likely | Remove the lower half of them, or every other one | 21 s, or 37 s |
| The same, as `literal(text).either(literal(""))`, with no unknown piece | Remove the lower half | 21 s |

The right answer is a fraction of a second where one character is removed, and about 2 seconds where half are, or else a Cost section that warns of these. Only large templates in a script with thousands of characters are hit.

### For the owner to decide
Each of these gives "maybe" for a safe template. None is unreliable, and README.md or NOTES.md allows each.
- **A folder with removed characters on both sides warns about "//".** Letters + "/\_\_tests\_\_/" + letters, with "\_" removed, maybe contains "//". It never did before the removal, and the cleaned folder is known to be "/tests/". Should the pairs of a known literal be cleaned exactly?
- **Separators that are surely removed don't lower the upper limit.** A UUID without braces, with "-" removed, has a length of 1 to 36, and so only maybe fits 32. Letters + "-" + letters only maybe fits 16. Fitting a limit is a common reason to clean a name.
- **A loop that adds characters and removes them again can lose its limit.** From letters, adding 1 to 3 digits and removing the digits settles on "length 1 or more". From "0" repeated 2 to 3 times, adding "-" and removing it settles on 2 to 4. No real round lengthens the text, so rule 8 in NOTES.md reads as if these keep their limits. README.md only promises that for a step that never raises the description's upper limit.
- **Ends count as overlapping whenever the lower limit is too low for both.** "my-" + 3 to 8 letters + ".txt", widened with the same of 2 to 8 letters, with "-" removed, has a length of 4 to 14. Those ends can't really overlap, and they keep 6. "a" + 1 to 5 hyphens + "b", with "-" removed, only maybe equals "ab".
