#!/bin/sh
# Runs the built program, $PROGRAM, on a real file system. It starts in an empty folder.
set -eu

project=$(dirname "$0")/..
python3 "$project/demo/make_table.py" > cp949.txt

# The README shows this catalog.
python3 "$project/demo/make_archive.py" demo
"$PROGRAM" --table cp949.txt demo | diff "$project/test/demo.out" -

# It shows this job too: a plan is drafted, corrected, applied and undone.
"$PROGRAM" --table cp949.txt --plan demo > plan.txt
diff "$project/test/demo.plan" plan.txt
sed -i 's/^# ambiguous \(.* -> 챕.txt\)$/\1/' plan.txt
test "$("$PROGRAM" --apply plan.txt demo)" = '9 renamed, 0 already done, 0 failed'
test -f 'demo/2004 학생회/책.hwp'
test "$("$PROGRAM" --undo plan.txt demo)" = '9 renamed, 0 already done, 0 failed'
"$PROGRAM" --table cp949.txt demo | diff "$project/test/demo.out" -

mkdir -p club/2004 outside
touch "club/2004/$(printf '\310\270')" outside/secret
ln outside/secret club/hard-1
ln outside/secret club/hard-2
mkfifo club/pipe
ln -s ../outside club/link
ln -s club shortcut

# The top may be a link, but no link inside the archive is followed, and no pipe is opened.
"$PROGRAM" --table cp949.txt shortcut > out
diff - out <<'END'
clear       ascii                   2004/
clear       legacy                  2004/회
clear       ascii                   hard-1
clear       ascii                   hard-2
clear       ascii                   link
clear       ascii                   pipe
END

# The table may come from a pipe.
cat cp949.txt | "$PROGRAM" --table /dev/stdin club | diff out -

# bash finds each file by its `bytes`, whichever byte the name has, even before a hex digit.
mkdir hostile
python3 -c '
for byte in set(range(1, 256)) - {ord("/")}:
    open(b"hostile/\xff" + bytes([byte]) + b"a", "w").close()
'
"$PROGRAM" --table cp949.txt hostile | sed -n 's/^  bytes */rm /p' > remove.sh
(cd hostile && bash -e ../remove.sh)
rmdir hostile

# A catalog that couldn't be written isn't a success.
code=0
"$PROGRAM" --table cp949.txt club > /dev/full 2> err || code=$?
test "$code" = 3
grep -q 'the catalog is incomplete' err

code=0
"$PROGRAM" --table cp949.txt --plan club > /dev/full 2> err || code=$?
test "$code" = 3
grep -q 'the plan is incomplete' err
