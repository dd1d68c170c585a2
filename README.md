# jointed
A Stet package for a sequence that alternates between items and joints, such as a route's stops and legs, or a call's arguments and commas. It may end with a trailing joint. When you edit the items, you choose what happens to the joints, and get back those that were discarded.

Add it with `stet add PATH/TO/THIS/FOLDER local/jointed`, and then:

```stet
import local/jointed { Sequence }

data Stop { name: Text, mile: Int }

// Makes a joint. `next` is none only for a trailing joint, which here would lead home to mile 0.
fn miles(stop: Stop, next: read Stop?) -> Int { ((next?.mile else 0) - stop.mile).abs() }

fn add(left: Int, right: Int) -> Int { left + right }

fn main() {
  stops = [Stop { name: "Ayr", mile: 0 }, Stop { name: "Troon", mile: 8 }]
  var route = Sequence<Stop, Int>.connect(stops.list(), miles)

  discarded = route.insert(1, Stop { name: "Irvine", mile: 14 }, :make_new, miles)
  Console.print("{route.joints}, in place of {discarded}")  // [14, 6], in place of [8]

  (stop, _) = route.remove(1, :merge(add), miles)
  Console.print("{route.joints}, through {stop.name}")  // [20], through Irvine
}
```

demo/main.stet is a longer program, with a round trip and an argument list.

## Policies
Here the letters are items, the digits are joints and `*` is a new joint. What's discarded is in brackets.

| Policy | Insert `x` into `a 1 b` | Remove `b` from `a 1 b 2 c` | Move `b` past `d` in `a 1 b 2 c 3 d 4 e` | Reverse `b 2 c` in `a 1 b 2 c 3 d` |
|-|-|-|-|-|
| `:keep_left` | `a 1 x * b` | `a 1 c` [2] | `a 1 c 3 d 4 b 2 e` | `a 1 c 2 b 3 d` |
| `:keep_right` | `a * x 1 b` | `a 2 c` [1] | `a 2 c 3 d 1 b 4 e` | `a 1 c 2 b 3 d` |
| `:merge(add)` | `a 1 x * b` | `a 1+2 c` | `a 1+2 c 3 d 4 b * e` | `a 1 c 2 b 3 d` |
| `:make_new` | `a * x * b` [1] | `a * c` [1, 2] | `a * c 3 d * b * e` [1, 2, 4] | `a * c 2 b * d` [1, 3] |

- `:keep_left` lets an item keep the joint after it, and `:keep_right` the one before it.
- `:merge` takes a named function, which can't fail or use ports, and merges the joints that a removal or a move leaves behind. Elsewhere it keeps from the left.
- Those three use any joint that would otherwise be discarded before they ask for a new one. So if a joint only makes sense between the two items that it was made for, choose `:make_new`.
- Under every policy, two items that stay neighbors keep their joint, even if they change places. The joint isn't altered, so turn it around yourself if it has a direction.
- So moving one item by just one place carries no joint along, and merges none. Under all but `:make_new`, moving `b` past `c` in `a 1 b 2 c 3 d` gives `a 1 c 2 b 3 d`.
- A trailing joint is treated as if it led to one more item, which never moves.

## Calls
Each edit ends with a policy and `make`, and returns the discarded joints. `make` is a function or a closure, which is given the items on each side of a new joint. It may use ports, and if it fails, the edit fails in the same way and leaves the sequence as it was. What you passed in to be inserted or joined is then dropped, along with any joints that were already made.

| Edit | What it does |
|-|-|
| `insert(at, item, …)`, `push(item, …)` | Adds an item. |
| `insert_all(at, run, …)` | Inserts another sequence. |
| `append(other, …)`, `prepend(other, …)` | Joins two sequences. The first one's trailing joint can go between them. |
| `remove(at, …)` | Returns `(item, discarded)`. |
| `cut(start, end, …)` | Returns `(sequence, discarded)`. |
| `move(at, to, …)`, `move_range(start, end, to, …)` | Moves items so that the first ends up at `to`. |
| `reverse(…)`, `reverse_range(start, end, …)` | Reverses items. |

**A joined sequence ends as its second part did,** with a trailing joint just if that part had one. An empty second part changes nothing. So appending to a round trip drops the way home, and the discarded joints don't show it. To keep a round trip closed, insert at the end, with `push`, `insert` or `insert_all`.

| Policy | Append `c` to `a 1 b 2` | Insert `c` at its end |
|-|-|-|
| `:keep_left`, `:merge(add)` | `a 1 b 2 c` | `a 1 b 2 c *` |
| `:keep_right` | `a 1 b 2 c` | `a 1 b * c 2` |
| `:make_new` | `a 1 b * c` [2] | `a 1 b * c *` [2] |

`swap` has a section of its own below, as do `filter`, `sort_by` and `rearrange`.

| Other call | What it does |
|-|-|
| `new()`, `connect(items, make)` | Makes an empty sequence, or one with a new joint between each two items. |
| `from_parts(items, joints)`, `into_parts()` | Converts from and to two lists. It fails with `Mismatch` if they can't alternate. |
| `items`, `joints` | The two lists, for reading. `joints[i]` follows `items[i]`. |
| `item(at)`, `joint_after(at)`, `trailing()` | Returns one that you can change in place, or none. |
| `has_trailing()` | Says whether there's a trailing joint. |
| `set_trailing(joint)`, `remove_trailing()` | Returns the previous one, if any. Setting one on an empty sequence fails with `NoItems`. |
| `split_off(at)` | Returns the items from `at` on. The joint at the cut stays behind as the trailing one. |

Positions count items from 0, and a range leaves out its `end`. As with a List, an edit that's out of range panics (except `rearrange`, which fails), and inserting or removing shifts what comes after. A move or a reversal only touches the items that it reorders. Neither items nor joints need to be copyable, but they have to own their data, and can't be `must finish`.

## Swapping
`swap(first, second, …)` makes the items at two positions change places, and returns the discarded joints in their old order. The positions can come in either order, and swapping one with itself changes nothing. A swap takes no longer for the sequence being long, or the two items being far apart.

```stet
_ = route.swap(0, 1, :make_new, miles)
```

- Under `:keep_left` or `:merge`, each of the two takes along the joint that followed it, and nothing is merged. Under `:keep_right`, each takes the one that preceded it.
- If one of them is at an end and has no joint to take along, the other leaves its own behind for it.
- Under `:make_new`, the joints beside the two are discarded, and `make` is asked for new ones from left to right.
- There's a trailing joint afterwards just if there was one before.

**Items that are just one or two places apart are an exception.** They stay neighbors, of each other or of the item between them, and neighbors always keep their joint. So such a swap is a reversal of those two or three items: the joints outside them stay where they are, or under `:make_new` are the only ones replaced.

| Policy | Swap `b` and `e` in `a 1 b 2 c 3 d 4 e 5 f` | Swap `b` and `e` in `a 1 b 2 c 3 d 4 e` | Swap `b` and `d` in `a 1 b 2 c 3 d 4 e` |
|-|-|-|-|
| `:keep_left`, `:merge(add)` | `a 1 e 5 c 3 d 4 b 2 f` | `a 1 e 2 c 3 d 4 b` | `a 1 d 3 c 2 b 4 e` |
| `:keep_right` | `a 4 e 2 c 3 d 1 b 5 f` | `a 4 e 2 c 3 d 1 b` | `a 1 d 3 c 2 b 4 e` |
| `:make_new` | `a * e * c 3 d * b * f` [1, 2, 4, 5] | `a * e * c 3 d * b` [1, 2, 4] | `a * d 3 c 2 b * e` [1, 4] |

## Filtering, sorting and rearranging
These change the whole sequence in one edit, and only ask for joints that end up in it.

| Edit | What it does |
|-|-|
| `filter(keeps, …)` | Keeps the items that pass your test. Returns `(removed, discarded)`. |
| `sort_by(key, …)` | Orders the items by their keys, smallest first. Ties keep their order, and a key with a NaN in it goes last. Returns the discarded joints. |
| `rearrange(order, …)` | Takes the items' old positions in the order that you want, and removes those that you leave out. Returns `(removed, discarded)`. |

```stet
_ = route.filter(place => place.name != "Troon", :merge(add), miles)
_ = route.sort_by(place => place.mile, :make_new, miles)
_ = route.rearrange([0, 0], :make_new, miles) catch problem {
  Console.print("{problem}")  // position 0 is repeated
}
```

Removed items and discarded joints come back in their old order. Your test or key is asked once about each item, in order, before any joint is asked for. Like `make`, it may use ports, and if it fails, the edit fails in the same way and leaves the sequence as it was. `rearrange` refuses a bad list before it asks for or changes anything. It fails with a `BadPosition`, which is `:out_of_range(position)` or `:repeated(position)`, for the first one in the list.

All three choose joints alike, by where the items end up. There's a trailing joint afterwards just if there was one and any item is left. Each step is done for the whole result before the next, fills only empty places, and uses only unused joints:
1. Items that were neighbors, either way round, keep their joint.
2. Under `:merge`, new neighbors that had only removed items between them, either way round, get all the joints that lay between them. Those are merged in their old order: the first with the second, that with the third, and so on. Nothing else is merged, so a sort merges none.
3. Under `:keep_left` or `:merge`, a place gets the joint that followed its left item. Under `:keep_right`, it gets the one that preceded its right item.
4. Under all but `:make_new`, the empty places, from left to right, get the unused joints in their old order.
5. `make` is asked for the rest, from left to right. Joints that are still unused are discarded.

| Policy | Keep `b`, `e` and `f` of `a 1 b 2 c 3 d 4 e 5 f` | Sort `c 1 a 2 e 3 d 4 b` | Rearrange `a 1 b 2 c 3 d 4 e 5 f` by 5, 2, 0, 4, 3 |
|-|-|-|-|
| `:keep_left` | `b 2 e 5 f` [1, 3, 4] | `a 2 b 4 c 1 d 3 e` | `f 2 c 3 a 1 e 4 d` [5] |
| `:keep_right` | `b 4 e 5 f` [1, 2, 3] | `a 4 b 1 c 2 d 3 e` | `f 2 c 1 a 3 e 4 d` [5] |
| `:merge(add)` | `b (2+3)+4 e 5 f` [1] | `a 2 b 4 c 1 d 3 e` | `f 3 c 1+2 a 5 e 4 d` |
| `:make_new` | `b * e 5 f` [1, 2, 3, 4] | `a * b * c * d 3 e` [1, 2, 4] | `f * c * a * e 4 d` [1, 2, 3, 5] |

**A merge that copies its left joint is very slow across a long gap.** That joint is all that's been merged so far, so twice the gap takes four times as long. Keeping just the ends of 400,000 items takes about 6 s if `", "` joints are merged by `left + right`, even with `take`. It takes about 20 ms if the merge takes over its left joint and adds to it:

```stet
fn run_together(take left: Text, right: Text) -> Text {
  left.add(right)
  left
}
```

`remove`, a swap, a reversal and, unless merging, a move give just what rearranging to the same order gives, though a move may ask for its new joints in another order.

## What's proved
The proofs are for sequences of any length whose items, joints and sort keys are Ints. Other types run the same code, but are only tested. The proofs hold whatever your `make` and merge function return, but say nothing of a call in which a function of yours panics.

Of the eleven edits under [Calls](#calls), and of `swap`:
- Items and joints still alternate.
- The package doesn't panic if your positions are in range. That's proved of `connect` and `split_off` too.
- The items end up just where you asked, and `remove` and `cut` hand back the ones that they took out.
- Two items that stay neighbors keep their joint, and new neighbors get the one that the policy chooses.
- `make` is called only where the policy leaves no joint to reuse, and what it returns goes between the items that it was given.
- Under each of the four policies, every joint is either kept, merged, or reported once as discarded. The discarded ones are in the order that they had, with an inserted run's last.
- An edit fails if `make` does and not otherwise, and then the sequence is as it was. `make` isn't called again once it has failed.
- A swap leaves a trailing joint just if there was one. If it succeeds, it has made its new joints from left to right.

The claims are in edits/ and proved.stet. They cover `insert`, `push`, `prepend`, `remove`, `move` and `reverse` because each is proved to do just what one of the other edits does (proofs/short_forms.stet).

Of `filter`, `sort_by` and `rearrange`, in edits/ and proofs/orders.stet:
- Items and joints still alternate, and the package doesn't panic, whatever list you give it.
- `rearrange` refuses every list with a position that's out of range or repeated, and no other. It names the first such position, and asks for no joint.
- The items end up in the order that you listed, and the rest are handed back in their old order.
- A filter keeps just the items that pass, in order, and a sort puts them all in order of their keys, with ties as they were. That's proved if your test or key depends only on the item. If it also depends on something else, such as its earlier calls, it's still proved that no item is lost.
- A filter or a sort that succeeds has asked once about each item, in order.
- Each place gets the joint that the five steps choose for the items' new order, and the trailing joint stays or goes as described. `make` is called once for each place that's left empty, and what it returns goes between the items that it was given.
- Every old joint is kept in one place, merged into one, or reported once as discarded, in its old order.
- Apart from a refusal, an edit fails if your test, your key or `make` does, and not otherwise. None of them is called after that, and after any failure the sequence is as it was.

Of the other calls:
- `connect` asks for one joint for each two neighbors, and puts it between them. It fails if `make` does and not otherwise, and then asks for no more.
- `from_parts` accepts just the lists that can alternate, and neither it nor `into_parts` alters them. A `Mismatch` has their sizes.
- `split_off` and then `append` give back the same sequence, under any policy but `:make_new`.
- `item`, `joint_after` and `trailing` find the right one, and a change made through one of them alters nothing else.
- `set_trailing` and `remove_trailing` change only the trailing joint, and return the previous one.

## What's checked at run time
- A position that's out of range panics, or in `rearrange` is refused.
- Alternation is a condition of the type itself, so it holds for any items and joints. Wherever your build doesn't prove it for your types, it's checked.

## What's only tested
- A failure reaches you just as `make`, your test or your key gave it.
- `filter`, `sort_by` and `rearrange` ask for new joints from left to right.
- `remove`, a swap, a reversal and, unless merging, a move give just what `rearrange` gives.
- Items, joints and sort keys that aren't Ints, and where a key with a NaN goes.
- Your test and your key can use a port and wait, and a filter or a sort whose time runs out partway changes nothing.
- `make` can use a port and wait, and a move or a swap whose time runs out partway changes nothing.
- Items and joints needn't be copyable.
- A short move or reversal, a swap of items that are far apart, a `push`, and removing the last item stay quick on a million items. So do `filter`, `sort_by` and `rearrange`, and merging a million texts by adding to the left one.
- The short lists that an edit returns don't hold on to a long sequence's memory.
- The failures' messages.
- A program or a public library that uses any of the edits can be released, and the library can be added, whatever its items, joints and keys are. The scripts in test/ try that with 22 kinds of value, and slow/no_panics.sh does so under `must not panic`. If you say that, or have claims of your own, your first release takes some seconds longer for each type, since it proves parts of `filter`, `sort_by` and `rearrange` again.

The tests also compare the edits with a plain model, under every policy. They try `swap` and the eleven edits under [Calls](#calls) at every position of up to seven items, and `rearrange` with every order of every choice of up to six. On up to five items, they make each request for a joint fail in turn. `filter` and `sort_by` are compared with `rearrange`.
