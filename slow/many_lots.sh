#!/bin/sh
# Runs test/many_lots.py at its full size, which takes over a minute. Start it at the project's top.
LOTS=60000 exec stet test --fresh --scripts --only many_lots
