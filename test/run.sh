#!/bin/sh
# Runs the built program, $PROGRAM, with the smallest possible checker.
set -eu

cat > checker.sh <<'END'
while read -r number command statement; do
  if [ "$command" = try ]; then echo "$number $statement"; else echo "$number ok"; fi
done
echo 'saw the end of its input' > goodbye
END

printf 'assume a\n  goal g: proved\n' > goals
"$PROGRAM" --goals goals sh checker.sh > out
echo 'proved g' | diff - out
test -f goodbye

code=0
"$PROGRAM" ./missing < goals > out || code=$?
test "$code" = 2
echo "unknown g: no checker would start: the checker couldn't be run: no such file or folder" | diff - out
