#!/bin/sh
# Does what test/no_panics.sh does, for every kind of value. Run it from the project's top.
. test/support/kinds.sh

program "must not panic" "$every_kind" | release_program kinds true
library "must not panic" "$every_kind" | release_library kinds_library 'it_works()' True
