#!/bin/sh
# Starts the built server, opens its first screen in Chromium, and saves a picture in tmp/frames.png.
# It fails on a 500, or if the page is blank, or logs or throws an error.
# It's skipped if Chromium doesn't start. To have it fail instead, as in CI, remove --skip-without-chromium.
cd "$(dirname "$0")/.." || exit

# Chromium's helpers may still be writing its profile when the script below removes that, which fails
# a run that had passed. So it's given a profile in tmp/ instead, which the next run clears.
if PLAY_BROWSER=$(command -v chromium); then
  export PLAY_BROWSER PLAY_PROFILE="$PWD/tmp/play/profile" PATH="$PWD/tmp/play:$PATH"
  rm -rf tmp/play && mkdir -p tmp/play || exit
  cat > tmp/play/chromium <<'END'
#!/bin/sh
for argument; do
  shift
  case $argument in --user-data-dir=*) argument=--user-data-dir=$PLAY_PROFILE ;; esac
  set -- "$@" "$argument"
done
exec "$PLAY_BROWSER" "$@"
END
  chmod +x tmp/play/chromium
fi

exec node "$STET_ROOT/web/browser/screenshots.mjs" --skip-without-chromium "$PROGRAM" tmp/frames.png
