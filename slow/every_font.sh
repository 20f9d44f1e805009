#!/bin/sh
# Tries the preview with every whole font size in its range. Run it from the project's top.
set -e
stet build
SITE=site/tmp/site test/large_fonts.mjs 16 17 18 19 20 21 22 23 24
