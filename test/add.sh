#!/bin/sh
# Adds the library to a new project, as README.md says to, and runs the demo there.
set -eu

library=$PWD
scratch=$(mktemp -d)
trap 'rm -rf "$scratch"' EXIT
cd "$scratch"

stet new . tool empty
stet add "$library" winery/blend
sed -E -e 's#^import blend#import winery/blend#' \
  -e 's#^import (cellar|label)#import winery/blend/\1#' \
  "$library/example/demo.stet" > src/main.stet
stet run > printed
printf 'draw 776 L from T1\ndraw 225 L from T2\nSyrah passes, margin 25 L\n' | diff - printed
