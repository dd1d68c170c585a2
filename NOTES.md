# Notes

## Open questions
None.

## Rules that must always hold
1. My items and joints always alternate, starting with an item, even after I cut or join at either end.
2. An edit puts my items just where I asked, and loses none. In a swap, the two change places, and every other item stays where it was.
3. Two items that stay neighbors keep the joint they had.
4. Items that become neighbors get the joint that my policy chooses.
5. I'm asked for a new joint only where my policy leaves none to reuse.
6. Each joint that an edit discards is reported to me once, and no other joint is.
7. If my list of positions is refused, or my test, my key or making a joint fails, the edit fails with that reason, and my sequence is as it was.
8. What an edit returns takes memory in proportion to its own size, however long my sequence is.
9. When I filter, sort or rearrange, my joints depend only on where the items end up. A filter or a sort gives just what rearranging to that order gives. So does removing one item, a reversal, or, unless merging, a move.
10. Using any of the edits never stops me from releasing my program or my library, or stops others from adding my library, whatever my items, joints and keys are.

## Other rules
- Two items that swap places stay neighbors, also in a move by one place. So under `:keep_left`, moving `a` past `b` in `a 1 b 2 c 3` gives `b 1 a 2 c 3`.
- Items that are one or two places apart stay neighbors, of each other or of the item between them, so swapping them reverses those two or three items.
- Swapped items that are three or more places apart each take along the joint after them, or under `:keep_right` the one before. If one has none, the other leaves its own behind for it. Under `:make_new`, the joints beside them are discarded instead.
- A swap gives just what rearranging to that order gives. So it merges nothing, asks for new joints from left to right, and leaves a trailing joint just if there was one.
- A swap takes no longer for the sequence being long, or the two items being far apart. A position that's out of range panics, even if it's swapped with itself.
- A move may ask for its new joints in another order than rearranging does.
- A failed insertion drops what it was given, and any joints that were already made.
- Joints that are merged aren't discarded.
- Unless the policy is `:make_new`, a spare joint is reused before a new one is made.
- Inserting at the end keeps a trailing joint, so `a, b,` becomes `a, b, c,`. Appending a sequence uses the trailing joint up instead, or under `:make_new` discards it, and the result ends as the appended one did.
- Discarded joints are listed in the order that they had, and an inserted run's comes last.
- An edit that leaves every item where it was, such as a move to the same place or a swap of a position with itself, changes no joint, even under `:make_new`.
- Items that `remove` or `cut` takes from an end with no joint beyond it lose their one joint, whatever the policy. Removing all the items discards the trailing joint.
- A sequence that's cut out has no trailing joint.
- An inserted run's trailing joint is there to be reused. If the run goes at the end, it stays trailing.
