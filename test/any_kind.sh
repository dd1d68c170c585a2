#!/bin/sh
# Whatever its items, joints and keys are, a user of every edit can be released.
. test/support/kinds.sh

program_with_every_edit name=all_text kinds='item: text, joint: text, key: text'
program_with_every_edit name=every_kind kinds="$every_kind"
library_with_every_edit name=all_text_library kinds='item: text, joint: text, key: text'
library_with_every_edit name=every_kind_library kinds="$every_kind"
