# jointed
This Stet package holds a sequence that alternates between items and joints, such as a route's stops and legs, or a call's arguments and commas. The sequence may end with a trailing joint. When you edit the items, you choose what happens to the joints, and you get back those that were discarded.

## An example
Add the package to your program with `stet add PATH/TO/THIS/FOLDER local/jointed`. Save this as src/main.stet, and run it with `stet run`.

```stet
import local/jointed { Sequence }

data Stop { name: Text, mile: Int }

// Makes a joint. `next` is none only for a trailing joint, which here would lead home to mile 0.
fn miles(stop: Stop, next: read Stop?) -> Int { ((next?.mile else 0) - stop.mile).abs() }

fn add(left: Int, right: Int) -> Int { left + right }

fn main() {
  stops = [Stop { name: "Ayr", mile: 0 }, Stop { name: "Troon", mile: 8 }]
  var route = Sequence<Stop, Int>.connect(stops.list(), miles)

  discarded = route.insert(1, Stop { name: "Irvine", mile: 14 }, :make_new, miles)
  Console.print("{route.joints}, in place of {discarded}")  // [14, 6], in place of [8]

  (stop, _) = route.remove(1, :merge(add), miles)
  Console.print("{route.joints}, through {stop.name}")  // [20], through Irvine
}
```

demo/main.stet is a longer program, with a round trip and an argument list.

## The edits
Every edit takes a policy and `make` as its last two arguments. The policy says which joints to reuse, and `make` is your function or closure that makes a new one from the items on each side.

| Edit | What it does | What it returns |
|-|-|-|
| `insert(at, item, …)`, `push(item, …)` | Adds an item. | `discarded` |
| `insert_all(at, run, …)` | Inserts another sequence. | `discarded` |
| `append(other, …)`, `prepend(other, …)` | Joins two sequences. | `discarded` |
| `remove(at, …)` | Takes out an item. | `(item, discarded)` |
| `cut(start, end, …)` | Takes out a run of items. | `(sequence, discarded)` |
| `filter(keeps, …)` | Keeps the items that pass your test. | `(removed, discarded)` |
| `move(at, to, …)`, `move_range(start, end, to, …)` | Moves items so that the first ends up at `to`. | `discarded` |
| `swap(first, second, …)` | Makes two items change places. The positions can come in either order. | `discarded` |
| `reverse(…)`, `reverse_range(start, end, …)` | Reverses items. | `discarded` |
| `sort_by(key, …)` | Orders the items by their keys, smallest first. Ties keep their order, and a key with a NaN in it goes last. | `discarded` |
| `rearrange(order, …)` | Takes the items' old positions in the order that you want, and removes those that you leave out. | `(removed, discarded)` |

- Removed items and discarded joints come back in their old order, with an inserted run's joint last.
- Positions count items from 0, and a range leaves out its `end`. As with a List, a position that's out of range panics. Only `rearrange` fails instead, before it asks for any joint. Its `BadPosition` is `:out_of_range(position)` or `:repeated(position)`, for the first bad one in your list.
- Your test or key is asked once about each item, in order, before any joint is asked for.
- Your test, your key and `make` may use ports. If one fails, the edit fails in the same way and leaves the sequence as it was.
- Inserting or removing shifts what comes after. A move or a reversal touches only the items that it reorders, and a swap takes no longer in a long sequence or across a long distance.
- Neither items nor joints need to be copyable, but they have to own their data, and can't be `must finish`.

## The policies
- `:keep_left` lets an item keep the joint after it, and `:keep_right` lets it keep the one before it.
- `:merge(add)` merges the joints that removed or moved items leave behind, and elsewhere keeps from the left. A swap, a reversal or a sort merges nothing. It takes a named function, which can't fail or use ports.
- `:make_new` asks for a new joint wherever items become neighbors.

Under every policy, two items that stay neighbors keep their joint. A trailing joint is treated as if it led to one more item, which never moves. So after you remove or reorder items, there's a trailing joint just if there was one and any item is left.

In these tables, the letters are items, the digits are joints and `*` is a new joint. What's discarded is in brackets.

| Edit | `:keep_left` | `:keep_right` | `:merge(add)` | `:make_new` |
|-|-|-|-|-|
| Insert `x` into `a 1 b` | `a 1 x * b` | `a * x 1 b` | `a 1 x * b` | `a * x * b` [1] |
| Remove `b` from `a 1 b 2 c` | `a 1 c` [2] | `a 2 c` [1] | `a 1+2 c` | `a * c` [1, 2] |
| Keep `b`, `e` and `f` of `a 1 b 2 c 3 d 4 e 5 f` | `b 2 e 5 f` [1, 3, 4] | `b 4 e 5 f` [1, 2, 3] | `b (2+3)+4 e 5 f` [1] | `b * e 5 f` [1, 2, 3, 4] |
| Move `b` past `d` in `a 1 b 2 c 3 d 4 e` | `a 1 c 3 d 4 b 2 e` | `a 2 c 3 d 1 b 4 e` | `a 1+2 c 3 d 4 b * e` | `a * c 3 d * b * e` [1, 2, 4] |
| Swap `b` and `e` in `a 1 b 2 c 3 d 4 e 5 f` | `a 1 e 5 c 3 d 4 b 2 f` | `a 4 e 2 c 3 d 1 b 5 f` | `a 1 e 5 c 3 d 4 b 2 f` | `a * e * c 3 d * b * f` [1, 2, 4, 5] |
| Reverse `b 2 c` in `a 1 b 2 c 3 d` | `a 1 c 2 b 3 d` | `a 1 c 2 b 3 d` | `a 1 c 2 b 3 d` | `a * c 2 b * d` [1, 3] |
| Sort `c 1 a 2 e 3 d 4 b` | `a 2 b 4 c 1 d 3 e` | `a 4 b 1 c 2 d 3 e` | `a 2 b 4 c 1 d 3 e` | `a * b * c * d 3 e` [1, 2, 4] |
| Rearrange `a 1 b 2 c 3 d 4 e 5 f` by 5, 2, 0, 4, 3 | `f 2 c 3 a 1 e 4 d` [5] | `f 2 c 1 a 3 e 4 d` [5] | `f 3 c 1+2 a 5 e 4 d` | `f * c * a * e 4 d` [1, 2, 3, 5] |

### The exact steps
`rearrange` chooses its joints in five steps. Each is done for the whole result before the next, fills only empty places, and uses only unused joints.
1. Items that were neighbors, either way round, keep their joint.
2. Under `:merge`, new neighbors that had only removed items between them, either way round, get all the joints that lay between them. Those are merged in their old order: the first with the second, that with the third, and so on. Nothing else is merged.
3. Under `:keep_left` or `:merge`, a place gets the joint that followed its left item. Under `:keep_right`, it gets the one that preceded its right item.
4. Under all but `:make_new`, the empty places, from left to right, get the unused joints in their old order.
5. `make` is asked for the rest, from left to right. Joints that are still unused are discarded.

A filter, a sort, `remove`, a swap, a reversal and, unless merging, a move give just what rearranging to the same order gives, though a move may ask for its new joints in another order.

## Warnings
**A joint can end up between other items.** All policies but `:make_new` use any joint that would otherwise be discarded before they ask for a new one. For example, if a swapped item at an end has no joint to take along, the other leaves its own behind for it. If a joint only makes sense between the two items that it was made for, choose `:make_new`.

**Neighbors that change places keep their joint, unaltered.** That holds even under `:make_new`, so turn the joint around yourself if it has a direction.

**A short move or swap carries no joint along, and merges none.** If you move one item by one place, or swap items that are one or two places apart, they stay neighbors, of each other or of the item between them. So the edit is a reversal of those two or three items. Under all but `:make_new`, swapping `b` and `d` in `a 1 b 2 c 3 d 4 e` gives `a 1 d 3 c 2 b 4 e`.

**A failed insertion or join drops what you passed in,** along with any joints that were already made.

**Appending to a round trip drops the way home,** and the discarded joints don't show it. A joined sequence has a trailing joint just if its second part had one, though an empty second part changes nothing. To keep a round trip closed, insert at the end, with `push`, `insert` or `insert_all`.

| Policy | Append `c` to `a 1 b 2` | Insert `c` at its end |
|-|-|-|
| `:keep_left`, `:merge(add)` | `a 1 b 2 c` | `a 1 b 2 c *` |
| `:keep_right` | `a 1 b 2 c` | `a 1 b * c 2` |
| `:make_new` | `a 1 b * c` [2] | `a 1 b * c *` [2] |

**A merge that copies its left joint is very slow across a long gap.** That joint is all that's been merged so far, so twice the gap takes four times as long. Keeping just the ends of 400,000 items takes about 6 s if `", "` joints are merged by `left + right`, even with `take`. It takes about 20 ms if the merge takes over its left joint and adds to it:

```stet
fn run_together(take left: Text, right: Text) -> Text {
  left.add(right)
  left
}
```

## Other calls
| Call | What it does |
|-|-|
| `new()`, `connect(items, make)` | Makes an empty sequence, or one with a new joint between each two items. |
| `from_parts(items, joints)`, `into_parts()` | Converts from and to two lists. It fails with `Mismatch` if they can't alternate. |
| `items`, `joints` | Gives the two lists, for reading. `joints[i]` follows `items[i]`. |
| `item(at)`, `joint_after(at)`, `trailing()` | Returns one that you can change in place, or none. |
| `has_trailing()` | Says whether there's a trailing joint. |
| `set_trailing(joint)`, `remove_trailing()` | Returns the previous one, if any. Setting one on an empty sequence fails with `NoItems`. |
| `split_off(at)` | Returns the items from `at` on. The joint at the cut stays behind as the trailing one. |

## What's proved
The proofs are for sequences of any length whose items, joints and sort keys are Ints. They hold whatever your `make` and merge function return, but say nothing of a call in which a function of yours panics.

These are proved of every edit:
- Items and joints still alternate, and the trailing joint stays or goes as described above.
- The package doesn't panic if your positions are in range, or whatever list you give `rearrange`.
- The items end up just where you asked, and those that are taken out are handed back. For a filter or a sort, that's proved if your test or key depends only on the item. Otherwise it's still proved that no item is lost.
- Two items that stay neighbors keep their joint, and new neighbors get the one that the policy chooses.
- `make` is called only where the policy leaves no joint to reuse, and what it returns goes between the items that it was given.
- Every joint is kept, merged, or reported once as discarded, in the order described above.
- Apart from a refused list, an edit fails if your test, your key or `make` does, and not otherwise. None of them is called after that, and after any failure the sequence is as it was.

These are proved of particular calls:
- `rearrange` refuses every list with a position that's out of range or repeated, and no other. It names the first such position, and asks for no joint.
- A filter or a sort that succeeds has asked once about each item, in order.
- A swap that succeeds has made its new joints from left to right.
- `connect` asks for one joint for each two neighbors, and puts it between them. It doesn't panic. It fails if `make` does and not otherwise, and then asks for no more.
- `from_parts` accepts just the lists that can alternate, and neither it nor `into_parts` alters them. A `Mismatch` has their sizes.
- `split_off` doesn't panic at a position that's in range, and `append` then gives back the same sequence, under any policy but `:make_new`.
- `item`, `joint_after` and `trailing` find the right one, and a change made through one of them alters nothing else.
- `set_trailing` and `remove_trailing` change only the trailing joint, and return the previous one.

Alternation is also a condition of the type itself, so it holds for any items and joints. Wherever your build doesn't prove it for your types, it's checked at run time, as your positions are.

## What's only tested
- The edits work with items, joints and keys that aren't Ints, including items and joints that can't be copied, and keys with a NaN.
- A failure reaches you just as your function gave it, and the package's own failures have the right messages.
- `filter`, `sort_by` and `rearrange` ask for new joints from left to right.
- `remove`, a swap, a reversal and, unless merging, a move give just what `rearrange` gives.
- Your test, your key and `make` can use a port and wait. A move, a swap, a filter or a sort whose time runs out partway changes nothing.
- A short move or reversal, a swap of items that are far apart, a `push`, and removing the last item stay quick on a million items. So do `filter`, `sort_by` and `rearrange`, and merging a million texts by adding to the left one.
- The short lists that an edit returns don't hold on to a long sequence's memory.
- A program or a public library that uses any of the edits can be released, and the library can be added. That's tried with 22 kinds of item and joint. If you say `must not panic`, or have claims of your own, your first release takes some seconds longer for each type, since it proves parts of the package again.

The tests also compare the edits with plain models, under every policy. They try `rearrange` with every order of every choice of up to six items, and compare `filter` and `sort_by` with it. They try the other edits at every position of up to seven items. On up to five items, they make each request that a model predicts fail in turn.

AGENTS.md says where the code, the proofs and the tests are.
