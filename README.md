# partly
partly is a Stet package for checking a template before it's filled in. It tells you whether a generated name will fit a limit, say, or could ever contain a slash.

You describe each unknown piece by its length and alphabet, and join, cut and trim those descriptions as the template would the real text. Each question about the result is answered `:always`, `:never` or `:maybe`. You can rely on the first two, and the last only means that the description doesn't settle it.

## Checking a template
Add the package to your project with `stet add PATH/TO/partly local/partly`. This program checks the template `users/{id}.json`, where an id has 1 to 8 digits. Save it as src/main.stet, and run it with `stet run src/main.stet`.

```stet
import local/partly { Alphabet, Bounds, PartialText, join, literal, settle, unknown }

fn main() {
  id = unknown(Bounds.between(1, 8), Alphabet.range('0', '9'))
  path = join([literal("users/"), id, literal(".json")])
  Console.print("{path}")
  Console.print("fits in 19 characters: {path.has_length(Bounds.at_most(19))}")
  Console.print("leaves its folder: {path.drop_first(6).contains("/")}")
  Console.print("is user 7's file: {path.equals(literal("users/7.json"))}")
}
```
It prints this:
```text
"users/" [0-9]* ".json" (length 12 to 19)
fits in 19 characters: always
leaves its folder: never
is user 7's file: maybe
```
To run the demo, which checks four more templates, use `stet run demo/main.stet` in this package's folder. The examples below use the same import, and "letters" stands for an unknown piece of 1 to 8 of a to z.

## What a description knows
- Its *ends* are the text that it's known to begin with and to end with, such as "users/" and ".json". They may overlap, as "aba" does in a choice between "aba" and "ababa".
- Its *middle* is whatever lies between those ends. It knows the middle's alphabet, but not where each character stands.
- Its length has a lower limit, and may have an upper one. The ends are *apart* if the lower limit has room for both.
- Its *outline* is its ends, its length and its middle's alphabet. It prints just that, so two that print alike may still differ.
- It knows which characters may come first, which may come last, and which *pairs* may stand side by side. So letters + "-" + letters never contains "--", even once it's cut short.
- A part is *surely there* if it's within an end, or within a literal in the middle that hasn't been forgotten, or if it's one character that every alternative has. Knowing that some letter is there, but not which, doesn't count.

## The calls
A description's type is `PartialText`.

| Call | What it describes |
|-|-|
| `literal(text)` | That text |
| `unknown(length, chars)` | Any text of that length and alphabet. Leave out `chars` to allow every character |
| `a.followed_by(b)`, `join(parts)` | One text after another |
| `a.either(b)` | One text or the other |
| `a.repeat(count)` | The text, repeated a number of times within some `Bounds` |
| `a.slice(from, to)`, `first(n)`, `last(n)`, `drop_first(n)`, `drop_last(n)` | A part of it. These are the *cuts*. A position past the end means the end |
| `a.trim()`, `trim_start()`, `trim_end()` | The text without *padding* at its ends. That's ASCII whitespace, or an alphabet that you pass |
| `a.remove(chars)` | The text without any character of that alphabet, wherever it stands |
| `settle(start, step)` | The text after any number of rounds of a loop |
| `a.widen(b)` | One text or the other, without the limits of `a` that `b` passes. If a loop changes several texts, widen each until it `covers` its next value |

The questions are `has_length(bounds)`, `uses_only(chars)`, `starts_with(text)`, `ends_with(text)`, `contains(text)` and `equals(other)`. The last is about the two real texts, where `==` compares their descriptions.

To read a description, use `length`, `beginning()`, `ending()`, `possible_chars()` and `known()`, which is the text itself if it's fully known. `admits(text)` says whether a real text fits it. These return the real characters, with nothing escaped.

`Bounds` come from `exactly(n)`, `between(min, max)`, `at_least(min)` and `at_most(max)`. An `Alphabet` comes from `of("abc")`, `range('a', 'z')`, `everything()` or `empty()`, and has `union`, `without` and `complement`. `between` and `range` fail if they run backward, and `unknown` fails if it needs characters and its alphabet has none.

Lengths and positions count Unicode code points, so a name that always fits 255 may take 1,020 bytes in UTF-8. To be sure of a limit in bytes, also ask whether it `uses_only(Alphabet.range('\u{0}', '\u{7f}'))`.

## Loops
The step that you give `settle` does to a description what one round does to the text. It may refuse a text by failing.

```stet
data NameTooLong {}

test "a loop's name always passes its check" {
  digits = unknown(Bounds.between(1, 3), Alphabet.range('0', '9'))
  name = settle(literal("id"), text => {
    if text.has_length(Bounds.at_most(63)) != :always { fail NameTooLong {} }
    join([text, literal("-"), digits]).first(12)
  })

  expect name.length == Bounds.between(2, 12)
}
```

`settle` tries your step on limits that it has only guessed, which can be as large as 2^56. So if the step works out lengths itself, use `Bounds.plus` and `times`, which can't overflow. If the step refuses a guess, even "no limit", `settle` looks for a tighter one. If it finds none, the loop fails with the step's error.

To be sure that an unsafe loop fails, have the step insist on `:always` or `:never`. One that lets "no limit" through, and only refuses large numbers, may settle with no limit.

A loop is *bounded* if its start has an upper limit, and every branch of its step does one of these:
- It never raises the description's upper limit, as when it leaves the text alone, trims it, or drops or removes characters.
- Its result has a fixed upper limit, as after `first`, `last` or `slice`, even with pieces of limited length added afterwards.

## What's proved
These rules hold for every description, and every real text that can fit in memory. They assume the claims of Stet's standard library, and are about calls that don't run out of memory. They go by what a description knows, which may be less than is true of the real texts. Some of those on separators, trimming and removing leave out a result that's fully known, since that result is exact.

**Descriptions and answers are reliable.**
- Whatever joining, choosing, repeating, cutting, trimming or removing makes of fitting texts fits the resulting description. `literal` and `unknown` describe just the texts that they should, and `admits` says exactly which texts fit.
- `:always` is true of every text that fits, and `:never` is true of none.
- `known()` returns a text just when the description is fully known, and then no other text fits. `beginning()` and `ending()` return the whole of each end, and every text that fits has them. A literal reads back byte for byte.
- On fully known texts, joining, repeating a fixed number of times, cutting, trimming and removing give the exact result, and no answer is `:maybe`. `==` tells whether two of them are the same.
- No size overflows, and no index is out of range.
- A printed description is one line, with no control character or any other that `Char.is_unsafe_to_print` names.

**Answers are definite.**
- `has_length` says `:maybe` only if the description's `length` has numbers both inside and outside the bounds.
- `uses_only` says `:always` if the alphabet has all of `possible_chars()`. It says `:never` if it lacks a character that's surely there, or all of those of a middle that can't be empty.
- `starts_with` and `ends_with` say `:always` if their end has the part, and `contains` does if the part is surely there.
- Those three don't say `:maybe` of a part with a pair that's ruled out. Nor does `starts_with` if its first character is ruled out, or `ends_with` if its last is.
- If they say `:maybe` of one unknown piece between two literals, some text that fits does have the part. For other descriptions, some text with the same outline has it, if the ends are apart and the middle has an alphabet. Otherwise, `:maybe` only means that each of the part's characters fits its position.
- Against a fully known text, `equals` says `:never` just when that text doesn't fit. Between partly known texts, it says `:never` if their lengths, beginnings or endings disagree, or if one has no place for an end of the other. It also does if one always contains a character that the other can't have, or if one can't be empty and they share no first character, or no last.

**Operations keep the outline.**
- `either` keeps exactly what the two beginnings have in common, and the same for the endings.
- Joining keeps the first part's beginning and the last part's ending. Repeating keeps both ends, unless the count may be 0.
- `first` and `slice` keep what they take of the beginning, and `last` of the ending. `drop_first` and `drop_last` keep what's left of the end that they cut, and as much of the other as the shortest result has.
- A character is only possible in a `slice` if some length within the limits puts it at one of those positions.
- If the ends are apart, trimming keeps each of them, less its padding. `trim_start` and `trim_end` also do so if the longest text has a middle.
- Joining, choosing, repeating and cutting work out both limits of the length exactly from their inputs', up to 2^56. The exception is a drop of one or two characters, which gives just the shortest text if the pairs rule out the others. Trimming never raises the upper limit.
- None of these makes a character possible that wasn't possible in its inputs.

**Separators are known.**
- An unknown piece allows just the first characters, last characters and pairs that its texts have. `followed_by`, which `join` is made of, allows just those that its parts do, with the pairs at the seam, allowing for parts that may be empty. A choice allows just those of its two sides.
- Repeating keeps the first and last characters, and only adds the pairs where one copy can meet the next.
- Cutting and trimming add no pair. `first`, `last`, the drops and the one-sided trims add no character at the end that they don't work on. A trimmed end can't have padding.
- If `drop_first` or `drop_last` takes one or two characters, and nothing is known of the new end, it only allows what the pairs lead to in that many steps.
- A cut that can't remove anything changes nothing, and nor does `trim_start` or `trim_end` at an end that can't have padding.
- `followed_by` keeps all that's surely there, and the literals at its seam as one. Repeating a partly known text at least once keeps what's surely there too. A choice keeps each single character that both sides always contain.

**Removing takes out just what it should.**
- No removed character is possible afterwards, nor one that wasn't possible before. Removing none of `possible_chars()` changes nothing, and removing all of them leaves the empty text.
- The ends and each part that's surely there stay, less the removed characters.
- A text can't become empty if `uses_only(chars)` says `:never`.
- Nor can a text that has a place for some other character, if it can't be empty, can't be just one removed character, and has no chain of pairs through them from a first character to a last. The same goes for the three trims and their padding.
- The upper limit never rises. If a text without one gets one, it's no more than the old lower limit.
- If the ends are apart, the upper limit drops by at least what they lose, and the lower limit is at least what they keep. If nothing in the middle can be removed either, both limits drop by just what they lose, except that the lower one may stop at 1.

**Loops settle.**
- `settle` ends, and its result holds after any number of rounds, for any step that itself ends and describes what the real round does. To prove that your step does, call the lemma `every_round_fits` as `settle_any_loop` in proved.stet does.
- `settle` only succeeds with a description that the step accepts, and that covers what the step makes of it.
- If the start is within a limit, and the step never fails and keeps to that limit (`always_keeps_to`), the result is within it too. Such a step never raises a description's upper limit past that one. If its input has no upper limit, it may only set one that's within that limit or the input's lower one.
- A loop keeps its limit if one branch appends a piece and cuts with `first`, and the other does nothing or removes characters.
- `widen` admits all that its two descriptions do, keeps their common ends and each limit that isn't passed, and can't go on changing a description forever. If both lower limits are 1 or more, so is the result's. Widening two texts by hand ends too, with each covering its next value.
- `covers` is never true wrongly, and it's exact about a known text.

## What's only tested
The tests run generated programs on both descriptions and real strings, and list every text of some small templates.
- The operations that the proofs speak of are the same as `Str`'s, and the default padding is that of `Str.trim`.
- A whole text that's built by joining and choosing, or by a loop that only adds text, rules out each first character, last character and pair that no real text has. Such a loop also keeps each character that's surely there.
- `first`, `last` and the drops leave out the characters that they can't reach, and a cut keeps part of the far end when the length is fixed. `slice` from 0 adds no first character. A join doesn't bring back a pair that a cut ruled out.
- Trimming takes unknown padding off one side of a known text, and keeps each part that's surely there and has no padding. `trim` keeps both ends of a widened text, and leaves a text alone if neither end can have padding.
- If the result can't be empty, an end that's all padding survives a trim of just the other end.
- After `remove`, two characters are only a pair if they were one, or if a chain of pairs led from one to the other through removed characters. The same goes for a new first or last character. Large text is an exception, as Cost says.
- Any bounded loop keeps an upper limit, even inside another loop. That limit is no greater than the largest of the start's and the branches' fixed ones.
- A bounded loop passes a check that its length is within fixed bounds, if it settles within them without the check. Its upper limit is then as tight.
- `settle` takes few rounds, and keeps all that widening by hand and one more round do, on the bounded loops that were tried. If a round passes the lower limit, `settle` tries smaller ones, and keeps the largest that it finds to hold.
- A description that doesn't admit the empty text has a lower limit of 1 or more. An `either` or a `widen` covers each of its sides.
- Two different known texts never print alike. In a known text or end, `"` and `\` get a backslash. Control characters, line separators and marks that change the direction of text print as `\u{000a}`, there and in an alphabet.
- A huge unknown piece stays cheap, and so does each question about long, ordinary text.

## Limits
A safe template can still get `:maybe`, for these reasons.

**Joining and choosing**
- It forgets where a piece of the middle stands, how often, and in what order. Letters + "-" + letters + "." + letters admits "a.b-c".
- It can't rule out anything longer than a pair there. Letters + "." + letters maybe contains "a.b.c".
- It forgets which alternative was taken. A choice only keeps a literal in the middle that's longer than a character if both sides have the very same one, so "/api/" and "/api" only leave their characters.
- A piece with a one-character alphabet stays unknown, so three characters out of "0" only maybe equal "000". To have it known, write `literal("0").repeat(Bounds.exactly(3))`.
- `equals` looks at the two ends separately, so it can say `:maybe` of two descriptions that share no text.

**Cutting and trimming**
- A cut that can remove something forgets the literals in the middle. After a trim, padding at the edge of such a literal is no longer surely there.
- The end that a trim or a cut uncovers may have any character that there's a place for, apart from what's proved above of padding and of short drops.
- A trim can't tell unknown padding from an unknown piece beside it.

**Removing**
- What's removed from the middle isn't counted. So a UUID without its hyphens has a length of 1 to 36, and only maybe fits 32. If anything there may be removed, the lower limit falls to what the ends keep, or to 1 if they keep nothing and the result can't be empty.
- A literal in the middle isn't cleaned pair by pair. Letters + "/\_\_tests\_\_/" + letters, with "\_" removed, always contains "/tests/", but maybe contains "//".
- Ends that can't really overlap may still not be apart, since repeating or widening can leave too low a limit. So "a" + "-" repeated 1 to 5 times + "b", with "-" removed, only maybe equals "ab".

**Loops**
- If a lower limit is passed, `widen` lowers it to the length of the longer end, or to 1 if there's no known end and neither text can be empty.
- A loop that cuts or trims forgets what rests on a limit of the length.
- A loop that isn't bounded may lose its upper limit, and one that can grow forever has none. It isn't enough that the real text never grows. Adding digits and then removing them raises the description's upper limit in every round, so that loop has none, and fails any check on it.
- The search can miss a limit that holds, and so fail a safe loop, if the loop isn't bounded or its check's bounds aren't fixed. So it can if the step says less about a text once it knows more, as an inner loop or a trim after a removal very rarely does.
- A safe loop also fails if it checks something that's been forgotten, such as an end that's been wearing away for over 64 rounds.

## Cost
The times here were measured by hand.

An unknown piece costs the same at any length. Known text is stored and copied, and most calls take about a tenth of a second or less on a million known characters. So use `join` for many parts, since each `followed_by` copies all that's known so far. `repeat` spells a known text out, so give it a `limit` if the count isn't trusted, and it fails with `TooLong` past that. Widening by hand takes a round for each character that a loop wears off an end, which `settle` avoids.

Pairs cost by how many different ones there are. A join of 10,000 parts takes about 20 ms, or a second if each unknown piece's alphabet has 700 separate ranges. Known text with a million different pairs takes up to half a second a call once it's joined to an unknown piece, and a loop that wears it away takes 16 seconds. Joining two texts that may each have thousands of scattered characters at the seam can take time and memory as the product of those counts.

To choose among very many alternatives, choose between the two halves of their list, since each `either` goes through all the pairs so far. For 100,000 Chinese words, that takes half a second, where adding one at a time takes over a minute.

```stet
fn one_of(choices: [PartialText]) -> PartialText {
  require choices.size > 0

  half = choices.size / 2
  if half == 0 { choices[0] } else { one_of(choices[..half]).either(one_of(choices[half..])) }
}
```

`remove` follows the pairs among the removed characters once for each different character that stays. It may forget which pairs are ruled out, but only of a text that can have more than 2,000 different characters, such as a long one in Chinese or Japanese:
- A pair that the result has no place for, such as one with a removed character, may be allowed again once more text is joined to it.
- If the kept characters that a removed one can follow, times the pairs that start with a removed one, come to over a million, all those kept characters may get the same followers.

Its first and last characters, its length and what's surely there are known as well as in any other text. These are the costs for random CJK text between two unknown pieces:

| Different characters | Removing | From 100,000 | From a million | In a loop, from 100,000 |
|-|-|-|-|-|
| 6,000 to 20,000 | The spaces, or half of the characters | 0.1 s, 20 MB | 0.4 s, 100 MB | About 1 s, 20 MB |
| Just under 2,000 | The spaces | 0.1 s, 70 MB | 0.3 s, 110 MB | Up to 3 s, 150 MB |
| Just under 2,000 | Half of the characters | 0.7 s, 40 MB | 4 s, 90 MB | 15 s, 130 MB |

One choice is still costly: between a large text, and the same text once thousands of scattered characters are removed and it's then cut or trimmed. That takes 220 MB for 6,000 different characters, and 3 seconds and 3 GB for 20,000.

When `settle` has to search for a limit, it calls the step about 10 more times for a limit of 12, and about 40 for a billion. Either takes well under a millisecond on short text. Those counts can multiply in nested loops: with a limit of a billion at each level, three levels can take 70 ms, and four 3 seconds. A round that passes the lower limit usually costs up to two more calls. If the step fails on a guess, the search may run the loop's rounds again for each limit that it tries. A loop that outgrows a check of a billion fails in under a millisecond.

Very repetitive text is slower, so limit the size of templates that aren't trusted. There a search or a comparison can take as long as the product of the two known lengths. `contains` can take the cube of the part's length if both ends repeat it too, which is about 10 seconds for runs of 8,000 spaces.
