#!/bin/sh
# Whatever its items, joints and keys are, a user of every edit can be released.
. test/support/kinds.sh

program "" text,text,text | release_program text true
program "" "$every_kind" | release_program kinds true
library "" text,text,text | release_library text_library 'it_works()' True
library "" "$every_kind" | release_library kinds_library 'it_works()' True
