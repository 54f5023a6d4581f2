#!/bin/sh
# Runs test/graphics_reset.py against a real crash of the GPU process. Run it from the project's top.
set -e
stet build
SITE=site/tmp/site test/graphics_reset.py --gpu
