#!/bin/sh
# Fails if src/secrecy.stet leaves out a query or a mutation, which could then give away a sealed
# bracket with every claim still proved. Those that manage accounts are let off by name.
cd "$(dirname "$0")/../src" || exit
let_off="
  account.rename account.is_organizer account.is_admin account.join account.sign_in
  account.change_password people.list people.invite people.withdraw people.set_role
  people.set_disabled reset.send_link reset.set_password
"

exports=$(for file in *.stet; do
  sed -En "s/^export (query|mutation) ([a-z0-9_]+).*/${file%.stet}.\2/p" "$file"
done)
[ -n "$exports" ] || { echo "No exports were found."; exit 1; }

status=0
for name in $exports; do
  if ! echo "$let_off" | grep -Fqw "$name" && ! grep -Fq "$name(" secrecy.stet; then
    echo "Add $name to src/secrecy.stet."
    status=1
  fi
done
exit $status
