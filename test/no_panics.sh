#!/bin/sh
# A user that says `must not panic` has the package's proofs made again for its own types. That takes
# a while for each, so this tries just text and a recursive type, and slow/no_panics.sh the rest.
. test/support/kinds.sh

program "must not panic" tree,text,text | release_program text true
program "must not panic" text,tree,version | release_program tree true
library "must not panic" tree,text,text | release_library text_library 'it_works()' True
