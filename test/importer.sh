#!/bin/sh
# Checks that a separate program can prove that its own calls never panic. Its values can't be
# copied and it never walks, which no program inside the package can try.

set -eu

package=$(pwd)
project=$(mktemp -d)
trap 'rm -rf "$project"' EXIT
cd "$project"

head -n 1 "$package/package.stet" > package.stet
cat > main.stet <<'END'
import local/rekey { ChangingMap }

unique type Session { number: Int }

type Sessions = ChangingMap<Text, Int, Session>

fn number_of(_name: Str, session: Session) -> Int { session.number }

fn add_and_rename(edit sessions: Sessions) {
  require sessions.stage is not :ended
  claim never panics

  _ = sessions.put("ann", Session { number: 7 })
  sessions.rename("ann", "anna")
  sessions.convert(10)
}

fn main() {
  var sessions = Sessions.new(Map(), number_of)
  add_and_rename(edit sessions)
  Console.print(sessions.old_key_of(7) else "nobody")
}
END

stet add "$package" local/rekey
stet prove main.stet --thorough
found=$(stet run main.stet)
[ "$found" = anna ] || { echo "FAILED: 7 should find anna, and found $found"; exit 1; }
