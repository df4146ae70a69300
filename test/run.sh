#!/bin/sh
# Runs the built program, $PROGRAM, on a real file system. It starts in an empty folder.
set -eu

mkdir -p club/2004 outside
touch "club/2004/$(printf '\310\270')" outside/secret
mkfifo club/pipe
ln -s ../outside club/link
ln -s club shortcut

# The top may be a link, but no link inside the archive is followed, and no pipe is opened.
"$PROGRAM" shortcut > out
diff - out <<'END'
2004
2004/\xc8\xb8
link
pipe
END
