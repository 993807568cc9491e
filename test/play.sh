#!/bin/sh
# Starts the built server, opens its first screen in Chromium, and saves a picture in tmp/frames.png.
# It fails on a 500, or if the page is blank, or logs or throws an error.
# It's skipped if Chromium doesn't start. To have it fail instead, as in CI, remove --skip-without-chromium.
cd "$(dirname "$0")/.." || exit

# screenshots.mjs deletes Chromium's profile while its helpers can still be writing there, which fails with
# ENOTEMPTY on a busy machine. So the profile goes in another folder in TMPDIR, which stet test clears later.
if REAL_CHROMIUM=$(command -v chromium); then
  folder=$(mktemp -d) || exit
  cat > "$folder/chromium" <<'END'
#!/bin/sh
for arg; do
  shift
  case $arg in --user-data-dir=*) arg="--user-data-dir=$(mktemp -d)" ;; esac
  set -- "$@" "$arg"
done
exec "$REAL_CHROMIUM" "$@"
END
  chmod +x "$folder/chromium"
  export REAL_CHROMIUM PATH="$folder:$PATH"
fi

exec node "$STET_ROOT/web/browser/screenshots.mjs" --skip-without-chromium "$PROGRAM" tmp/frames.png
