#!/bin/sh
# Does what test/no_panics.sh does, for every kind of value. Run it from the project's top.
. test/support/kinds.sh

program_with_every_edit name=every_kind strictness='must not panic' kinds="$every_kind"
library_with_every_edit name=every_kind_library strictness='must not panic' kinds="$every_kind"
