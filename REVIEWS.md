# Reviews

## 2027-01-08, at aed508f, with stet 20270105-b000e3838
I found one bug, and no wrong answer from any edit.

### Bug: a program that filters, sorts or rearranges can't be released if its joints are Text
**Input.** In a new project (`stet new DIR tool`), add the package as README.md says. Make this the only file in src/, as main.stet, and run `stet release`.

```stet
import local/jointed { Sequence }

fn comma(_left: Text, _right: read Text?) -> Text { ", " }

fn main() {
  var args = Sequence<Text, Text>.connect(["b", "a"], comma)
  _ = args.sort_by(arg => arg, :keep_left, comma)
  Console.print("{args.items}")
}
```

**Right answer.** A release that prints `["a", "b"]`. SPEC.md asks for a package that other programs import, and arguments with commas are its own example. README.md only asks that joints own their data and aren't `must finish`. The program has no claim, and merges nothing.

**What happened.** `stet add`, `stet run` and `stet prove` pass, so nothing warns the user until they ship. Then the release is refused, and builds nothing:

```
release: FAILED: 3 claims aren't proved (deps/local.jointed/edits/gather.stet:7, deps/local.jointed/edits/gather.stet:86, deps/local.jointed/edits/gather.stet:89).
```

| Joint | Calls | Release |
|-|-|-|
| `Text` | `sort_by`, `filter` or `rearrange`, each by itself | refused |
| `List<Int>`, or `data Leg { road: Text, miles: Int }` | `sort_by` | refused |
| `Int`, a record of numbers, or the demo's `Comma { comment: Text? }` | `sort_by` | passes |
| `Text` | `insert`, `push`, `remove`, `move`, `reverse`, `swap`, `split_off` and `append` | passes |

Text items are fine. README.md's examples and the demo can be released too.

### For the owner to decide
These are deliberate, but could hurt a user.
- **Items that are one or two places apart don't take their joints along in a swap,** though the ticket says that they do. Under `:keep_left`, swapping `b` and `d` in `a 1 b 2 c 3 d 4 e` gives `a 1 d 3 c 2 b 4 e`. If each comma holds a comment on the argument before it, three comments end up on the wrong argument, including that of `c`, which didn't move. It follows from SPEC.md's rule about neighbors, and is the open question in NOTES.md.
- **Even `:make_new` leaves a one-way leg facing the wrong way, and doesn't say which.** The same swap puts the leg that was made from `c` to `d` between `d` and `c`, and likewise for `b` and `c`. Someone who tries many swaps on one-way roads gets a wrong total from the close ones, unless they turn those legs around. README.md says so.
- **A merge that copies its left joint is slow across a long gap.** Keeping just the ends of a million items took 65 s when `", "` joints were merged by `left + right`, even with `take`. It took 0.08 s with a merge that takes the left one and calls `add` on it. The time is the merge function's, but README.md doesn't warn of it.

### What I tried
All from separate programs that add the package:
- About 200,000 random edits in a row, of all fifteen kinds and under each policy, against a model of my own. Sequences had up to 74 items, and `make` failed in 12,000 of the edits. I ran them eight times, with Ints, equal items, Text, optionals that are none, empty and large records, bytes and a recursive type.
- A sequence inserted into and appended to itself, sequences of sequences, a `make` that fails with a `BadPosition` of its own, and a failed swap of items that can't be copied.
- The largest and smallest Ints as keys and in `rearrange`'s list. NaN, infinities and both zeros as keys, alone and in tuples.
- A million Text items under each policy. 100,000 swaps took 5 ms at most, and a shuffle or a sort under 0.3 s, even with many ties. Removing near the front took about 2.7 times as long as on two plain Lists.
- Keeping what `cut` and `split_off` return from 200 sequences that had shrunk from a million items. They didn't hold on to that memory.

## 2027-01-08, a second review, at b2b8b35, with stet 20270105-b000e3838
I found one more bug, and no wrong answer from any edit. The bug above is still open.

### Bug: a library that filters, sorts or rearranges can't be released for other languages, even with Int joints
**Input.** Run `stet new DIR package empty --name route`, and add the package as README.md says. Make this route.stet, and run `stet release --lib python route.stet -o dist`. The first line is the one that the starter writes.

```stet
pub module

import local/jointed { Sequence }

fn leg(_from: Text, _to: read Text?) -> Int { 1 }

export fn in_order(take stops: List<Text>) -> List<Text> {
  var route = Sequence<Text, Int>.connect(stops, leg)
  _ = route.sort_by(stop => stop, :keep_left, leg)
  route.items
}
```

Then, in a new program, run `stet add DIR local/route`.

**Right answer.** A wheel in which `in_order(["b", "a"])` is `["a", "b"]`, as it is after `stet build --lib python`, and an `add` that passes. SPEC.md asks for a package that others import, and this is its route, with named stops and numeric legs. README.md only warns of joints that hold a Text or a List, and says that alternation is checked wherever a build doesn't prove it.

**What happened.** `stet check`, `stet prove` and a plain `stet release` of the library all pass. But the release for Python builds nothing, with errors at lines 95, 141 and 142 of edits/rearrange.stet. The first is:

```
deps/local.jointed/edits/rearrange.stet:95:10: error: unproved: This value may not satisfy its `where` clause, and `must only panic explicitly` covers it. This is in package `local/jointed`. Its author needs to fix it.
```

Releases for JavaScript, Wasm, C, Rust and Go are refused too. A Stet user who adds the library gets the same errors, exit code 3 and `add: NOT READY`, even if it says `pub fn` in place of `export fn`. That user's program can still be released.

| Item | Joint | Calls | Release for Python, and `stet add` |
|-|-|-|-|
| `Text` | `Int` | `sort_by`, `filter` or `rearrange`, each by itself | both fail |
| `F64`, a record of Ints, or a record with a Text | `Int` | `filter` | both fail |
| `Int` | `F64` | `filter` | both fail, and the release also names edits/gather.stet:95 |
| `Int` | `Int` | any of the three | both pass |
| `Text` | `Int` or `Text` | `swap`, `move`, `remove`, `push`, `reverse`, `split_off` and `append` | both pass |

This differs from the first bug in its types and its errors, and a program with Text items and Int joints releases fine. So does this library without `pub module`, but then it's only for other languages.

### For the owner to decide
These are deliberate and README.md describes them, but they could hurt a user.
- **A failed join or insertion destroys the items that it was given.** With parcels that can't be copied, `a.append(b.split_off(1), :keep_left, make)` and a failing `make` left `a` as `[1, 2]` and `b` as `[3]`. Parcels 4 and 5 were in neither, and the failure doesn't hand them back, so there's nothing to retry with.
- **Appending to a round trip drops the way home, where pushing keeps it.** Take stops at miles 0 and 8 with legs `[8, 8]`, the last of them trailing, and add a stop at mile 20 under `:make_new`. `push` and `insert_all` give `[8, 12, 20]`, but `append` gives `[8, 12]`. All three return the same discarded `[8]`, so that doesn't show that the total is 20 miles short.

### What I tried
All from separate programs and libraries that add the package:
- Releasing about 50 programs, with other items, joints and keys (floats, Maps, Sets, variants, arrays, money, refined, recursive and unique types), with `must not panic`, with a claim that relies on `swap`'s, and with twenty filters and sorts in one. Only the first bug refused any. `stet prove deps` and `stet publish` pass.
- 30,000 random edits of records, with `make` failing in 509, as a release, a development build, JavaScript and Wasm. All four printed the same. No failed edit changed the sequence, and no edit changed a copy of it.
- Sixteen workloads on a million Text items in those four builds, such as growing by `push` or `append`, draining, and long moves. All were quick. Nor are development builds slow on middling sizes.
- A NaN in keys that are Lists, slices, arrays, records, Boxes and Frozens, natively and in JavaScript. It always went last.
- A test or a key that fails with one type while `make` fails with two others, a stored policy with a bound argument, and eight tasks editing one shared sequence.
- A merge that overflows partway through a filter, in `tasks.isolated` and behind a Python handle. Neither let me see a half-edited sequence.
- Breaking alternation from outside, by writing the fields or decoding JSON. The compiler refuses both.
