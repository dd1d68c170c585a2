# The release scripts
The tests of what the edits do are in tests/. They're written in Stet, and `stet test` runs them.

This folder has shell scripts, which check that users can ship with the package. Each one makes new projects, adds the package to them, releases them and runs the results. `stet test --scripts` runs these as well as the tests, and looks for them under the name test/. They need `stet` and `python3` on the PATH.

Their shared code is in support/. slow/no_panics.sh uses it too, but takes some minutes, so run that one by hand.
