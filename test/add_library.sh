#!/bin/sh
# Checks that another project can add the library and use it, by running the command and the code
# that README.md shows, and then demo/example.stet. It runs in an empty folder.
set -eu

project=$(cd "$(dirname "$0")/.." && pwd)
section=$(sed -n '/^## The library/,/^## What/p' "$project/README.md")
shown=$(printf '%s\n' "$section" | sed -n 's/^    //p')
printf '%s\n' "$section" | grep -qF '`stet add PATH/src/leads sales/leads`'

stet new user tool empty
cd user
stet add "$project/src/leads" sales/leads
cp "$project/demo/playbook.json" src/

# The README leaves out where the playbook and the date come from. It also offers leads/sheets.
cat > src/main.stet <<END
import time { Date }
import sales/leads/sheets
$(printf '%s\n' "$shown" | grep '^import')

const playbook_json: [u8] = embed "playbook.json"
const today = Date { year: 2027, month: 1, day: 6 }

fn main() {
$(printf '%s\n' "$shown" | grep -v '^import' | sed 's/^/  /')

  skipped = sheets.add_activity(edit book, "date,email,action\\n2027-01-06,x@y,webinar", :skip)
  for row in skipped { Console.print("{row}") }
}
END
stet run > printed
diff - printed <<'END'
Acme is warm
Ring ann@acme.example
Acme is resting
line 2: "x@y" belongs to no company
END

sed 's|^import \.\./src/leads/leads |import sales/leads |' "$project/demo/example.stet" > src/main.stet
stet run > printed
diff - printed <<'END'
Acme is hot, with 65 points
It goes cold on 2027-03-07
END
