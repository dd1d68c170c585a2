# Reviews

## 2027-01-08, at aed508f, with stet 20270105-b000e3838
I found one bug, and no wrong answer from any edit.

### Bug: a program that filters, sorts or rearranges can't be released if its joints are Text
**Input.** In a new project (`stet new DIR tool`), add the package as README.md says. Make this the only file in src/, as main.stet, and run `stet release`.

```stet
import local/jointed { Sequence }

fn comma(_left: Text, _right: read Text?) -> Text { ", " }

fn main() {
  var args = Sequence<Text, Text>.connect(["b", "a"], comma)
  _ = args.sort_by(arg => arg, :keep_left, comma)
  Console.print("{args.items}")
}
```

**Right answer.** A release that prints `["a", "b"]`. SPEC.md asks for a package that other programs import, and arguments with commas are its own example. README.md only asks that joints own their data and aren't `must finish`. The program has no claim, and merges nothing.

**What happened.** `stet add`, `stet run` and `stet prove` pass, so nothing warns the user until they ship. Then the release is refused, and builds nothing:

```
release: FAILED: 3 claims aren't proved (deps/local.jointed/edits/gather.stet:7, deps/local.jointed/edits/gather.stet:86, deps/local.jointed/edits/gather.stet:89).
```

| Joint | Calls | Release |
|-|-|-|
| `Text` | `sort_by`, `filter` or `rearrange`, each by itself | refused |
| `List<Int>`, or `data Leg { road: Text, miles: Int }` | `sort_by` | refused |
| `Int`, a record of numbers, or the demo's `Comma { comment: Text? }` | `sort_by` | passes |
| `Text` | `insert`, `push`, `remove`, `move`, `reverse`, `swap`, `split_off` and `append` | passes |

Text items are fine. README.md's examples and the demo can be released too.

### For the owner to decide
These are deliberate, but could hurt a user.
- **Items that are one or two places apart don't take their joints along in a swap,** though the ticket says that they do. Under `:keep_left`, swapping `b` and `d` in `a 1 b 2 c 3 d 4 e` gives `a 1 d 3 c 2 b 4 e`. If each comma holds a comment on the argument before it, three comments end up on the wrong argument, including that of `c`, which didn't move. It follows from SPEC.md's rule about neighbors, and is the open question in NOTES.md.
- **Even `:make_new` leaves a one-way leg facing the wrong way, and doesn't say which.** The same swap puts the leg that was made from `c` to `d` between `d` and `c`, and likewise for `b` and `c`. Someone who tries many swaps on one-way roads gets a wrong total from the close ones, unless they turn those legs around. README.md says so.
- **A merge that copies its left joint is slow across a long gap.** Keeping just the ends of a million items took 65 s when `", "` joints were merged by `left + right`, even with `take`. It took 0.08 s with a merge that takes the left one and calls `add` on it. The time is the merge function's, but README.md doesn't warn of it.

### What I tried
All from separate programs that add the package:
- About 200,000 random edits in a row, of all fifteen kinds and under each policy, against a model of my own. Sequences had up to 74 items, and `make` failed in 12,000 of the edits. I ran them eight times, with Ints, equal items, Text, optionals that are none, empty and large records, bytes and a recursive type.
- A sequence inserted into and appended to itself, sequences of sequences, a `make` that fails with a `BadPosition` of its own, and a failed swap of items that can't be copied.
- The largest and smallest Ints as keys and in `rearrange`'s list. NaN, infinities and both zeros as keys, alone and in tuples.
- A million Text items under each policy. 100,000 swaps took 5 ms at most, and a shuffle or a sort under 0.3 s, even with many ties. Removing near the front took about 2.7 times as long as on two plain Lists.
- Keeping what `cut` and `split_off` return from 200 sequences that had shrunk from a million items. They didn't hold on to that memory.
