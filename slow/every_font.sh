#!/bin/sh
# Run this from the project's top after changing a style sheet. It takes a few minutes.
set -e
stet build
SITE=site/tmp/site test/large_fonts.py 16 17 18 19 20 21 22 23 24
