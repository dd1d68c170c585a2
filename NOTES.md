# Notes

## Open questions
- **Do two items that swap places stay neighbors?** We say yes, so they keep their joint under every policy, as do all the items inside a reversed run. The cost is that an item that moves by one place leaves its joints behind. Under `:keep_left`, `a 1 b 2 c 3` becomes `b 1 a 2 c 3`, so a comment on comma 1 now follows the wrong argument, though a move by two places gives `b 2 c 3 a 1`. The alternative is to treat it like any other move, giving `b 2 a 1 c 3`.
- **Should a failed insertion give back what it was to insert?** If `make` fails, we drop those items and their joints, and any joints that were already made. So items that can't be copied are lost, even if they were just cut from the same sequence. The alternative is to take the run by `edit` and leave it as it was on failure, which changes every caller.
- **Is a merged joint discarded?** We say no. Both joints go to the caller's merge function and live on in its result, so reporting them too would count them twice.
- **What if the side that a policy names has no joint to give?** We use a joint that would otherwise be discarded before we ask for a new one. So keeping from the left, keeping from the right and merging all reverse a run alike.
- **Does a trailing joint survive an edit at the end?** We treat the end as one more neighbor, so `a, b,` becomes `a, b, c,` and not `a, b, c`, though that takes a new joint. Appending a sequence uses the trailing joint up instead.

## Rules that must always hold
1. My items and joints always alternate, starting with an item, even after I cut or join at either end.
2. An edit puts my items just where I asked, and loses none.
3. Two items that stay neighbors keep the joint they had.
4. Items that become neighbors get the joint that my policy chooses.
5. I'm asked for a new joint only where my policy leaves none to reuse.
6. Each joint that an edit discards is reported to me once, and no other joint is.
7. If I fail to make a joint, my sequence is as it was.
8. What an edit returns takes memory in proportion to its own size, however long my sequence is.

## Other rules
- Discarded joints are listed in the order that they had, and an inserted run's comes last.
- An edit that leaves every item where it was, such as a move to the same place, changes no joint, even under `:make_new`.
- Items that are removed from an end with no joint beyond it lose their one joint, whatever the policy. Removing all the items discards the trailing joint.
- A sequence that's cut out has no trailing joint.
- An inserted run's trailing joint is there to be reused. If the run goes at the end, it stays trailing.
