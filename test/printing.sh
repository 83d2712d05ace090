#!/bin/sh
# The printed shelves look the same, whatever the manager was doing on the screen. A page test can't
# read a color or compare two pictures, so this is a script.
set -e

stet eval site/src/app.stet >/dev/null <<'END'
tab = open_tab("/"); tab.set_reduced_motion(true)
  tab.set_printing(true); tab.screenshot("printed")
  tab.focus(css(".proposal li:first-child")); tab.set_printing(true); tab.screenshot("printed-move")
END

cd tmp/screenshots
for state in move; do cmp printed.png "printed-$state.png"; done
