#!/bin/sh
# Starts Chromium for test/play.sh, with its network service inside the browser's own process.
# As a process of its own, that service outlives the browser, and saves "Network Persistent State"
# in the profile's folder while that's being deleted. On a busy machine, that fails with ENOTEMPTY.
exec "$REAL_CHROME" --enable-features=NetworkServiceInProcess2 "$@"
