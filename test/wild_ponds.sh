#!/bin/sh
# Surveys a share of the wild addresses: the first and last thousands, and those that have the ponds
# of the day from 2025 to 2032. slow/every_wild_pond.sh does them all.
set -e
stet build survey/survey.stet -o tmp/survey
tmp/survey 0 20 21 22 99
