# Notes

## Open questions
- **Should a move ask for its joints from left to right?** A move is to give just what rearranging to that order gives, but the existing edits aren't to change. Under `:make_new`, a move asks for its two outer joints and then the middle one, where `rearrange` asks from left to right. We left that, since both ask for the same joints and put them in the same places. It only shows if `make` depends on its earlier calls, as when it numbers its joints, or if it would fail for more than one of them.

## Rules that must always hold
1. My items and joints always alternate, starting with an item, even after I cut or join at either end.
2. An edit puts my items just where I asked, and loses none.
3. Two items that stay neighbors keep the joint they had.
4. Items that become neighbors get the joint that my policy chooses.
5. I'm asked for a new joint only where my policy leaves none to reuse.
6. Each joint that an edit discards is reported to me once, and no other joint is.
7. If my list of positions is refused, or my test, my key or making a joint fails, my sequence is as it was.
8. What an edit returns takes memory in proportion to its own size, however long my sequence is.
9. When I filter, sort or rearrange, my joints depend only on where the items end up. A filter or a sort gives just what rearranging to that order gives. So does removing one item, a reversal, or, unless merging, a move.

## Other rules
- Two items that swap places stay neighbors, also in a move by one place. So under `:keep_left`, moving `a` past `b` in `a 1 b 2 c 3` gives `b 1 a 2 c 3`.
- A failed insertion drops what it was given, and any joints that were already made.
- Joints that are merged aren't discarded.
- Unless the policy is `:make_new`, a spare joint is reused before a new one is made.
- Inserting at the end keeps a trailing joint, so `a, b,` becomes `a, b, c,`. Appending a sequence uses the trailing joint up instead.
- Discarded joints are listed in the order that they had, and an inserted run's comes last.
- An edit that leaves every item where it was, such as a move to the same place, changes no joint, even under `:make_new`.
- Items that `remove` or `cut` takes from an end with no joint beyond it lose their one joint, whatever the policy. Removing all the items discards the trailing joint.
- A sequence that's cut out has no trailing joint.
- An inserted run's trailing joint is there to be reused. If the run goes at the end, it stays trailing.
