#!/bin/sh
# A report that couldn't be written mustn't pass for one with no shortages.
if [ ! -c /dev/full ]; then
  echo "this machine has no /dev/full" > "$SKIP_FILE"
  exit 0
fi

echo '{"sites":[],"items":[]}' > setup.json
"$PROGRAM" setup.json - < /dev/null > /dev/full 2> errors
[ $? -eq 3 ] && grep -q "^relief: the output is incomplete" errors
