#!/bin/sh
# Feeds every colony up to 200 ants through the page, and reads the top bar on a phone.
cd "$(dirname "$0")/.." && exec stet test --browser site/src/page/scores.tests --only "200 ants"
