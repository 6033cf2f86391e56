#!/bin/sh
# Whatever the pointer reveals by hovering, the keyboard's focus has to reveal too. A page test
# can't read an element's style, so this reads the style sheets.
set -eu

lines=$(grep -n ':hover' site/style.css site/src/*.css site/src/*/*.css)
if echo "$lines" | grep -v ':focus-visible'; then
  echo "These selectors use :hover, and have no :focus-visible beside it."
  exit 1
fi
