#!/bin/sh
# Starts the built server, opens its first screen in Chromium, and saves a picture in tmp/frames.png.
# It fails on a 500, or if the page is blank, or logs or throws an error.
# It's skipped if Chromium doesn't start. To have it fail instead, as in CI, remove --skip-without-chromium.
cd "$(dirname "$0")/.." || exit

# Chromium's helper processes write to its profile for a moment after it ends. On a busy machine,
# screenshots.mjs then fails with ENOTEMPTY as it removes that folder. So keep the profile in another
# folder, and remove that one here.
PLAY_CHROMIUM=${CHROME_PATH:-${CHROME:-$(command -v chromium)}}
if [ -n "$PLAY_CHROMIUM" ]; then
  PLAY_PROFILES=$(mktemp -d) || exit
  trap 'rm -rf "$PLAY_PROFILES" 2>/dev/null || { sleep 2; rm -rf "$PLAY_PROFILES"; }' EXIT
  export PLAY_CHROMIUM PLAY_PROFILES
  export CHROME="$PWD/scripts/chromium.sh" CHROME_PATH="$PWD/scripts/chromium.sh"
fi

node "$STET_ROOT/web/browser/screenshots.mjs" --skip-without-chromium "$PROGRAM" tmp/frames.png
