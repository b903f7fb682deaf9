#!/bin/sh
# Fails if ownership that is listed at length makes a search much slower.
set -eu

stet build bench/listing.stet -o tmp/listing
tmp/listing
