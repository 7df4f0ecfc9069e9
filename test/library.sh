#!/bin/sh
# Another project adds the library, and calls it as README.md shows.
set -e

library=$(cd "$(dirname "$0")/.." && pwd)
stet new caller tool empty
cd caller
stet add "$library" aid/relief
rm -f src/*.tests
cp "$library"/example/* src/

cat > src/main.stet <<'STET'
import json
import aid/relief { Setup }

const setup_json: [u8] = embed "setup.json"
const log_lines: [u8] = embed "log.jsonl"

fn main() {
  rules = json.decode_strict<Setup>(setup_json)
  log = relief.parse_log(log_lines.utf8_lossy())
  report = relief.reconcile(rules, log, Moment.from_seconds(1 << 32))
  for row in report.balances { Console.print("{row.site} {row.item} {row.open}") }
}
STET

stet run src/main.stet > printed
diff - printed <<'EXPECTED'
Riverside tent 6
Riverside blanket 30
Hilltop bucket 0
Hilltop soap 50
EXPECTED
