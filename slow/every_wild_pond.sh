#!/bin/sh
# Surveys all 400,000 wild addresses, in about eight minutes on four cores. Run it from the project's
# top after any change in site/src/rules.
set -e
stet build survey/survey.stet -o tmp/survey
tmp/survey $(seq 0 99)
