#!/bin/sh
# A user that says `must not panic` has the package's proofs made again for its own types. That takes
# a while for each, so this tries just text and a recursive type, and slow/no_panics.sh the rest.
. test/support/kinds.sh

program_with_every_edit name=tree_items strictness='must not panic' \
  kinds='item: tree, joint: text, key: text'
program_with_every_edit name=tree_joints strictness='must not panic' \
  kinds='item: text, joint: tree, key: version'
library_with_every_edit name=tree_items_library strictness='must not panic' \
  kinds='item: tree, joint: text, key: text'
