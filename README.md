# partly
A Stet package for text that's known only by its beginning, ending, length and possible characters. You can join, slice and compare it before the real text exists, and so learn whether a generated name will fit a limit, or could ever contain a slash. A description also knows the separators between its unknown pieces.

Add it with `stet add PATH/TO/partly local/partly`.

```stet
import local/partly { Alphabet, Bounds, PartialText, join, literal, settle, unknown }

test "a user's file name is short, and stays in its folder" {
  id = unknown(Bounds.between(1, 8), Alphabet.range('0', '9'))
  path = join([literal("users/"), id, literal(".json").either(literal(".bson"))])
  expect "{path}" == `"users/" [.0-9bj]* "son" (length 12 to 19)`

  expect path.has_length(Bounds.at_most(19)) == :always
  expect path.drop_first(6).contains("/") == :never
  expect path.equals(literal("users/7.json")) == :maybe

  // A loop that adds a piece each time around.
  tags = settle(literal("tags"), text => join([text, literal(","), id]))
  expect tags.starts_with("tags") == :always and tags.contains(" ") == :never
  expect tags.has_length(Bounds.at_most(100)) == :maybe
}
```
demo/main.stet is a whole program that checks four templates.

## Separators
A description knows which characters its text may start with, may end with, and may have side by side (a pair). It also knows the literals that were joined in. This checks a host name that's cut to 63 characters.

```stet
test "a host name has no stray hyphen" {
  letters = Alphabet.range('a', 'z')
  app = unknown(Bounds.between(1, 70), letters)
  user = unknown(Bounds.between(1, 8), letters)
  cut = join([app, literal("-"), user]).first(63)
  expect cut.starts_with("-") == :never and cut.contains("--") == :never

  // The cut may fall before the hyphen, or just after it.
  expect cut.contains("-") == :maybe and cut.ends_with("-") == :maybe

  host = cut.trim_end(Alphabet.of("-"))
  expect host.ends_with("-") == :never and host.has_length(Bounds.between(1, 63)) == :always

  numbered = join([host, literal("-"), unknown(Bounds.between(1, 3), Alphabet.range('0', '9'))])
  expect numbered.contains("-") == :always
  expect numbered.contains("--") == :never and numbered.starts_with("-") == :never
}
```

These are still forgotten:
- **Where an inner piece stands,** how often, and in what order. Letters + "-" + letters + "." + letters admits "a.b-c", and any cut that can remove something forgets the inner literals.
- **Anything longer than a pair** that's ruled out. Letters + "." + letters maybe contains "a.b.c".
- **Which alternative was taken.** A choice keeps the single characters that both sides always contain, and a longer inner literal only if both have the very same one.
- **What a cut or a trim uncovers.** That end may then have any character that there's a place for, apart from trimmed padding. Padding at the edge of an inner literal is no longer sure after a trim. But `drop_first` and `drop_last` of one or two characters only uncover what the pairs lead to in that many steps, so a list that never contains ",," doesn't end with "," once its last comma is dropped.
- **In a loop that cuts or trims,** what rests on a limit of the length.

## Cleaning a name
`remove` deletes every character of an alphabet, wherever it stands. The known ends and what's surely between them stay, less those characters.

```stet
test "a cleaned name keeps its ends and its separators" {
  letters = Alphabet.range('a', 'z')
  hyphen = Alphabet.of("-")
  account = unknown(Bounds.between(1, 20), letters.union(hyphen))
  bucket = join([literal("st-"), account, literal("-prod")]).remove(hyphen)
  expect "{bucket}" == `"st" [a-z]* "prod" (length 6 to 26)`

  word = unknown(Bounds.between(1, 8), letters)
  path = join([word, literal("/my-files/"), word]).remove(hyphen)
  expect path.contains("/myfiles/") == :always and path.contains("//") == :never

  // An account name may be all hyphens, and then nothing is left of it.
  expect join([literal("/"), account, literal("/")]).remove(hyphen).contains("//") == :maybe
}
```
Two characters only become neighbors if a chain of pairs leads from one to the other through removed characters, and likewise for a new first or last character. (Text with thousands of different characters may lose pairs, as Cost says.) What's lost between the ends isn't counted. So if anything there may be removed, the lower limit falls to what the ends keep, or to 1 if they keep nothing and the result can't be empty.

Removing or trimming can only leave nothing if the text may be empty, may be just one of those characters, or has a chain of pairs through them alone from a possible first character to a possible last. If the result can't be empty, a known end that's all padding survives a trim of just the other end. So "/" + letters + "/" + letters + "/" still starts with "/" once its last slash is trimmed.

## The calls
Each of these returns a `PartialText`. Lengths and positions count Unicode code points.

| Call | What it describes |
|-|-|
| `literal(text)` | That text |
| `unknown(length, chars)` | Any text of that length and alphabet. Leave out `chars` to allow every character |
| `a.followed_by(b)`, `join(parts)` | One text after another |
| `a.either(b)` | One text or the other |
| `a.repeat(count)` | The text, repeated a number of times within some `Bounds` |
| `a.slice(from, to)`, `first(n)`, `last(n)`, `drop_first(n)`, `drop_last(n)` | A part of it. A position past the end means the end |
| `a.trim()`, `trim_start()`, `trim_end()` | The text without ASCII whitespace at its ends, or without an alphabet that you pass |
| `a.remove(chars)` | The text without any character of that alphabet |
| `settle(start, step)` | The text after any number of rounds of a loop. If a loop changes several texts, `widen` each until it `covers` its next value |

Each question is answered `:always`, `:never` or `:maybe`.

| Question | What it asks |
|-|-|
| `has_length(bounds)` | Is the length within these bounds? |
| `uses_only(chars)` | Are all the characters in this alphabet? |
| `starts_with(text)`, `ends_with(text)`, `contains(text)` | Does it have this literal text there? |
| `equals(other)` | Are the two real texts the same? `==` compares the descriptions instead |

`:maybe` doesn't promise that both outcomes can happen. A description forgets the positions of whatever lies between its beginning and its ending, as Separators says. For the same reason, `trim` can't tell unknown padding from an unknown piece beside it.

A piece with a one-character alphabet stays unknown, so three characters out of "0" only maybe equal "000". To have it known, as when you pad with zeros, repeat a literal instead: `literal("0").repeat(Bounds.exactly(3))`.

To read a description, use `length`, `beginning()`, `ending()`, `possible_chars()` and `known()`, which is the text itself if it's fully known. `admits(text)` says whether a real text fits it.

A description prints on one line, as its *outline*: its ends, its length and the alphabet of its middle. So two that print alike may still differ in their separators. In a known text or end, `"` and `\` get a backslash. Characters that aren't safe for a terminal (control characters, line separators and marks that change the direction of text) print as `\u{000a}`, there and in an alphabet. The calls above return the real characters.

- `Bounds` come from `exactly(n)`, `between(min, max)`, `at_least(min)` and `at_most(max)`.
- An `Alphabet` comes from `of("abc")`, `range('a', 'z')`, `everything()` or `empty()`, and has `union`, `without` and `complement`.
- `between` and `range` fail if they run backward, and `unknown` fails if it needs characters and its alphabet has none.

## Limits in bytes
Lengths count code points, and each takes up to four bytes in UTF-8. So a name that always fits 255 may take 1,020 bytes. To be sure of a limit in bytes, also ask whether the name uses only ASCII.

```stet
test "a name fits in 255 bytes" {
  name = unknown(Bounds.between(1, 255), Alphabet.range('a', 'z'))
  ascii = Alphabet.range('\u{0}', '\u{7f}')
  expect name.has_length(Bounds.at_most(255)) == :always and name.uses_only(ascii) == :always
}
```

## A loop's length limit
`settle` is sure to keep an upper limit if the start has one, and every branch of the step does one of these:
- It never raises the upper limit, as when it leaves the text alone, trims it, or drops or removes characters.
- Its result has a fixed upper limit, as after `first`, `last` or `slice`, even with pieces of limited length added afterwards.

The limit is then no greater than the largest of the start's and those fixed ones. So `settle(literal("id"), text => text.either(text.followed_by(id).first(12)))` has a length of 2 to 12. That goes for a loop inside another too. Other steps may lose a limit, and a loop that can grow forever has none.

To find the limit, `settle` may try your step on upper limits as large as 2^56. So if the step works out lengths itself, use `Bounds.plus` and `times`, which can't overflow.

If a round passes the lower limit, `settle` tries your step on smaller ones, and keeps the largest that it finds to hold. `widen` doesn't: it lowers that limit to the length of the longer known end, or to 1 if there's no known end and neither text can be empty.

## A step that checks its text
A step may fail, as when it refuses a text that could be too long. If it fails on a limit that `settle` only guessed, even "no limit", `settle` looks for a tighter one. Take a loop of the two kinds above, and add a check that its text's length is within fixed bounds. It passes if the loop without the check settles within those bounds, and its upper limit is as tight.

```stet
data NameTooLong {}

test "a loop's name always passes its check" {
  digits = unknown(Bounds.between(1, 3), Alphabet.range('0', '9'))
  name = settle(literal("id"), text => {
    if text.has_length(Bounds.at_most(63)) != :always { fail NameTooLong {} }
    join([text, literal("-"), digits]).first(12)
  })

  expect name.length == Bounds.between(2, 12)
}
```

Otherwise the loop fails with the step's error. That can still happen to a safe loop:
- **If its description has lengths that no real text does.** Adding digits and then removing them raises the upper limit in every round, so that loop fails any check on it.
- **If the step is of another kind,** or its bounds aren't fixed. The search can then miss a limit that holds. So it can if the step says less about a text once it knows more, as an inner loop or a trim after a removal very rarely does.
- **If the step checks something that's been forgotten,** such as where a piece stands, or an end that's been wearing away for over 64 rounds.

To be sure that an unsafe loop fails, have the step insist on `:always` or `:never`. One that lets "no limit" through, and only refuses large numbers, may settle with no limit.

## Cost
An unknown piece costs the same at any length. Known text is stored and copied, and most calls take about a tenth of a second or less on a million known characters. So use `join` for many parts, since each `followed_by` copies all that's known so far. `repeat` spells a known text out, so give it a `limit` if the count isn't trusted, and it fails with `TooLong` past that. Widening by hand takes a round for each character that a loop wears off a known end, which `settle` avoids.

Pairs cost by how many different ones there are. A join of 10,000 parts takes about 20 ms, or a second if each unknown piece's alphabet has 700 separate ranges. Known text with a million different pairs takes up to half a second a call once it's joined to an unknown piece, and a loop that wears it away takes 16 seconds. Joining two texts that may each have thousands of scattered characters at the seam can take time and memory as the product of those counts.

To choose among very many alternatives, choose between the two halves of their list, since each `either` goes through all the pairs so far. For 100,000 Chinese words, that takes half a second, where adding one at a time takes over a minute.

```stet
fn one_of(choices: [PartialText]) -> PartialText {
  require choices.size > 0

  half = choices.size / 2
  if half == 0 { choices[0] } else { one_of(choices[..half]).either(one_of(choices[half..])) }
}
```

`remove` follows the pairs among the removed characters once for each different character that stays. It may forget which pairs are ruled out, but only of a text that can have more than 2,000 different characters, such as a long one in Chinese or Japanese:
- A pair that the result has no place for, such as one with a removed character, may be allowed again once more text is joined to it.
- If the kept characters that a removed one can follow, times the pairs that start with a removed one, come to over a million, all those kept characters may get the same followers.

Its first and last characters, its length and what's surely there are known as well as in any other text. These are the costs for random CJK text between two unknown pieces:

| Different characters | Removing | From 100,000 | From a million | In a loop, from 100,000 |
|-|-|-|-|-|
| 6,000 to 20,000 | The spaces, or half of the characters | 0.1 s, 20 MB | 0.4 s, 100 MB | About 1 s, 20 MB |
| Just under 2,000 | The spaces | 0.1 s, 70 MB | 0.3 s, 110 MB | Up to 3 s, 150 MB |
| Just under 2,000 | Half of the characters | 0.7 s, 40 MB | 4 s, 90 MB | 15 s, 130 MB |

One choice is still costly: between a large text, and the same text once thousands of scattered characters are removed and it's then cut or trimmed. That takes 220 MB for 6,000 different characters, and 3 seconds and 3 GB for 20,000.

When `settle` has to search for a limit, it calls the step about 10 more times for a limit of 12, and about 40 for a billion. Either takes well under a millisecond on short text. Those counts can multiply in nested loops: with a limit of a billion at each level, three levels can take 70 ms, and four 3 seconds. A round that passes the lower limit usually costs up to two more calls. If the step fails on a guess, the search may run the loop's rounds again for each limit that it tries. A loop that outgrows a check of a billion fails in under a millisecond.

Very repetitive text is slower, so limit the size of templates that aren't trusted. There a search or a comparison can take as long as the product of the two known lengths. `contains` can take the cube of the part's length if both ends repeat it too, which is about 10 seconds for runs of 8,000 spaces.

## What's proved
These hold for every description, and every real text that can fit in memory. They assume the claims of Stet's standard library, and are about calls that don't run out of memory.

The rules go by what a description knows, which may be less than is true of the real texts:
- A part is *surely there* if it's within a known end or an inner literal that hasn't been forgotten, or is one character that every alternative has. Knowing that some letter is there, but not which, doesn't count.
- The known ends are *apart* if the lower limit of the length has room for both. Widening can lower that limit, so ends that can't really overlap may not be apart.
- Some of the rules on separators, trimming and removing leave out a result that's fully known, since that result is exact.

**Descriptions and answers are reliable.**
- Whatever joining, choosing, repeating, slicing, trimming or removing makes of texts that fit their descriptions fits the resulting description. `literal` and `unknown` describe just the texts that they should, and `admits` says exactly which texts fit.
- `:always` is true of every text that fits, and `:never` is true of none.
- `known()` returns a text just when the description is fully known, and then no other text fits. `beginning()` and `ending()` return the whole of each known end, and every text that fits has them. A literal reads back byte for byte.
- Joining, repeating a fixed number of times, slicing, trimming or removing from fully known texts gives the exact result, and no question about them is answered `:maybe`. `==` tells whether two of them are the same.
- No size overflows, and no index is out of range.

**Answers are definite.**
- `has_length` says `:maybe` only if the description's `length` has numbers both inside and outside the bounds.
- `uses_only` says `:always` if the alphabet has all of `possible_chars()`. It says `:never` if it lacks a character that's surely there, or all of those of a middle that can't be empty.
- `starts_with`, `ends_with` and `contains` say `:always` at least when the known beginning or ending has the part. `contains` also does when the part is surely there in between.
- They don't say `:maybe` of a part with a pair that's ruled out. Nor does `starts_with` if its first character is ruled out, or `ends_with` if its last is.
- If they say `:maybe` of one unknown piece between two literals, some text that fits does have the part. For other descriptions, some text with the same outline has it, if the ends are apart and the middle has an alphabet. Otherwise, `:maybe` only means that each of the part's characters fits its position.
- Against a fully known text, `equals` says `:never` just when that text doesn't fit. Between partly known texts, it says `:never` if their lengths, beginnings or endings disagree, or if one has no place for an end of the other. It also does if one always contains a character that the other can't have, or if one can't be empty and they share no first character, or no last. It looks at the two ends separately, so it can say `:maybe` of two descriptions that share no text.

**Operations keep what's known.**
- `either` keeps exactly what the two known beginnings have in common, and the same for the endings.
- Joining keeps the first part's beginning and the last part's ending. Repeating keeps both ends, unless the count may be 0.
- `first` and `slice` keep what they take of the beginning, and `last` of the ending. `drop_first` and `drop_last` keep what's left of the end that they cut, and as much of the other as the shortest result has.
- A character is only possible in a `slice` if some length within the limits puts it at one of those positions.
- If the ends are apart, trimming keeps each of them, less its padding. `trim_start` and `trim_end` also do so if the longest text has something between its ends.
- Joining, choosing, repeating and slicing work out both limits of the length exactly from those of their inputs, up to 2^56. The exception is a drop of one or two characters, which gives just the shortest text if the pairs rule out the others. Trimming never raises the upper limit.
- None of these makes a character possible that wasn't possible in its inputs.

**Separators are known.**
- An unknown piece allows just the first characters, last characters and pairs that its texts have. A join allows just those that its parts do, with the pairs at the seam, allowing for parts that may be empty. A choice allows just those of its two sides. That's proved of `followed_by`, which `join` is made of.
- Repeating keeps the first and last characters, and only adds the pairs where one copy can meet the next.
- Cutting and trimming add no pair. `first`, `last`, the drops and the one-sided trims add no character at the end that they don't work on. A trimmed end can't have padding.
- If `drop_first` or `drop_last` takes one or two characters, and nothing is known of the new end, it only allows what the pairs lead to in that many steps.
- A cut that can't remove anything changes nothing, and nor does `trim_start` or `trim_end` at an end that can't have padding.
- `followed_by` keeps all that's surely there, and the literals at its seam as one. Repeating a partly known text at least once keeps what's surely there too. A choice keeps each single character that both sides always contain.

**Removing takes out just what it should.**
- No removed character is possible afterwards, nor one that wasn't possible before. Removing none of `possible_chars()` changes nothing, and removing all of them leaves the empty text.
- The beginning, the ending and each part that's surely there stay, less the removed characters.
- A text that surely contains a character that stays can't become empty. That's proved if `uses_only(chars)` says `:never`, as it does when such a character is surely there.
- Nor can a text that has a place for some other character, if it can't be empty, can't be just one removed character, and has no chain of pairs through them from a first character to a last. The same goes for the three trims and their padding.
- The upper limit never rises. If a text without one gets one, it's no more than the old lower limit.
- If the ends are apart, the upper limit drops by at least what they lose, and the lower limit is at least what they keep. If nothing between them can be removed either, both limits drop by just what they lose, except that the lower one may stop at 1.

**Loops settle.**
- `settle` ends, and its result holds after any number of rounds, for any step that itself ends and describes what the real round does (`settle_any_loop` in proved.stet passes it an arbitrary one). That your step matches your real loop is up to you. To prove it, call the lemma `every_round_fits` as that function does.
- `settle` only succeeds with a description that the step accepts, and that covers what the step makes of it.
- If the start is within a limit, and the step never fails and keeps to that limit, the result is within it too. To keep to a limit, a step mustn't raise a description's upper limit past it (`always_keeps_to`). If its input has no upper limit, it may only set one that's within that limit or the input's lower one. It isn't enough that the real text never grows: adding unknown digits and then removing them raises the upper limit.
- Two loops are proved to keep their limit in this way. In both, one branch appends a piece and cuts with `first`. The other branch does nothing in one loop, and removes characters in the other.
- `widen` admits all that its two descriptions do, keeps their common ends and each limit that isn't passed, and can't go on changing a description forever. If both lower limits are 1 or more, so is the result's. Widening two texts by hand ends too, with each covering its next value.

**Printing is safe.**
- A printed description is one line, with no control character or any other that `Char.is_unsafe_to_print` names.

## What's only tested
The tests run generated programs on both descriptions and real strings, and compare answers with a list of every text of some small templates.
- That the operations which the proofs speak of are the same as `Str`'s, and that the default whitespace is that of `Str.trim`.
- That `first`, `last`, `drop_first` and `drop_last` leave out the characters that they can't reach, and that a cut keeps part of the far end when the length is fixed. That trimming takes unknown padding off one side of a known text, and loses nothing where there can't be any. That `trim` keeps both ends of a widened text.
- That other mixes of the two kinds of branch keep to their limit, and so do nested loops. How much `settle` keeps of a changing text's ends, lower limit and characters, and that it takes few rounds.
- That a loop passes a check on its length if it settles within those bounds without it, and keeps as tight an upper limit.
- That a text built by joining and choosing, or by a loop that only adds text, rules out each first character, last character and pair that no real text has. The proofs cover each step but not the whole. That such a loop keeps each character that's surely there.
- That a join doesn't bring back a pair that a cut ruled out. That `slice` from 0 adds no first character, and `trim` leaves a text alone if neither end can have padding. That trimming keeps each sure part that has no padding.
- That an end which is all padding survives a trim of the other, if the result can't be empty.
- Which first characters, last characters and pairs `remove` rules out, and when it forgets pairs. That a description which doesn't admit the empty text has a lower limit of 1 or more, which `widen` goes by.
- How much of a falling lower limit `settle` finds.
- That `covers` is true of each side of an `either` or a `widen`. It's proved never to be true wrongly, and to be exact about a known text.
- That a huge unknown piece stays cheap, and so does each question about long, ordinary text. The times under Cost were measured by hand.
- What a printed description says, including how each character is spelled, and that two different known texts never print alike.
