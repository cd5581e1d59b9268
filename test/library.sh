#!/bin/sh
# Adds the library to a new project, and runs README.md's sample there on the example circuit.
set -eu
library=$(cd "$(dirname "$0")/.." && pwd)

stet new caller tool empty > /dev/null
cd caller
stet add "$library" club/pinball

cp "$library/example/circuit.json" src/
sed -n '/^```stet$/,/^```$/p' "$library/README.md" | grep -v '^```' > src/main.stet
cat >> src/main.stet <<'END'

const example: [u8] = embed "circuit.json"

fn main() { Console.print(invited(example, Date { year: 2027, month: 1, day: 9 }).join(" ")) }
END

invited=$(stet run)
[ "$invited" = "Ana Eli Cleo Ben" ] || { echo "the sample invited: $invited"; exit 1; }
