#!/bin/sh
# The printed shelves look the same, whatever the manager was doing on the screen. A page test can't
# read a color or compare two pictures, so this is a script.
set -e

stet eval site/src/app.stet >/dev/null <<'END'
tab = open_tab("/"); tab.set_reduced_motion(true)
  tab.set_printing(true); tab.screenshot("printed")
  tab.focus(css(".proposal li:first-child")); tab.set_printing(true); tab.screenshot("printed-move")
  tab.click(css(".drip-report li:first-child")); tab.set_printing(true); tab.screenshot("printed-hazard")
  tab.hover(css("#space-A2-1")); tab.set_printing(true); tab.screenshot("printed-drip")
  tab.click("Move"); tab.click(css("#space-C2-2")); tab.set_printing(true); tab.screenshot("printed-held")
END

cd tmp/screenshots
for state in move hazard drip held; do cmp printed.png "printed-$state.png"; done
