# Notes

## Open questions
None.

## Rules that must always hold
1. My items and joints always alternate, starting with an item, even after I cut or join at either end.
2. An edit puts my items just where I asked, and loses none.
3. Two items that stay neighbors keep the joint they had, even if they change places.
4. Items that become neighbors get the joint that my policy chooses.
5. I'm asked for a new joint only where my policy leaves none to reuse.
6. Each joint that an edit discards is reported to me once, and no other joint is.
7. If my list of positions is refused, or my test, my key or making a joint fails, the edit fails with that reason, and my sequence is as it was.
8. What an edit returns takes memory in proportion to its own size, however long my sequence is.
9. When I rearrange, my joints depend only on where the items end up. A filter or a sort gives just what rearranging to that order gives. So does removing one item, a swap, a reversal, or, unless merging, a move.
10. Using any of the edits never stops me from releasing my program or my library, or stops others from adding my library, whatever my items, joints and keys are.

## Other rules
- An edit that leaves every item where it was, such as a move to the same place, changes no joint, even under `:make_new`.
- A position that's out of range panics, even if it's swapped with itself.
- Items that `remove` or `cut` takes from an end with no joint beyond it lose their one joint, whatever the policy. Removing all the items discards the trailing joint.
- A sequence that's cut out has no trailing joint.
- An inserted run's trailing joint is there to be reused. If the run goes at the end, it stays trailing.
