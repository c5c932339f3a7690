#!/bin/sh
# Restores a backup into the empty database that DATABASE_URL names. README.md has the steps.
#
# A backup has the tokens that were revoked since, and doesn't know which case numbers were handed out
# since. Both are put right in the transaction that loads it, so no server ever sees it as it was. The
# backup may be from any earlier version, so this can only use what the first one's tables had.
set -eu
stop() { echo "restore: $*" >&2; exit 2; }
sql() { psql --no-psqlrc --quiet --set=ON_ERROR_STOP=1 --dbname="$DATABASE_URL" "$@"; }

[ $# -eq 2 ] || stop "give the backup's file, and then the highest case number that was handed out"
[ -n "${DATABASE_URL:-}" ] || stop "set DATABASE_URL to an empty database"
backup=$1 highest=$2
[ -r "$backup" ] || stop "can't read $backup"
expr "x$highest" : 'x[0-9]\{1,18\}$' > /dev/null || stop "'$highest' isn't a case number"
has_docket=$(sql --no-align --tuples-only --command="select to_regclass('clerk') is not null")
[ "$has_docket" = f ] || stop "DATABASE_URL already has a docket, so name an empty database"

if pg_restore --list "$backup" > /dev/null 2>&1; then
  statements=$(mktemp)
  trap 'rm -f "$statements"' EXIT
  pg_restore --no-owner --no-privileges --file="$statements" "$backup"
else
  statements=$backup
fi

# psql would take SQL that was cut short, and leave out the rest of the docket and its rules.
tail "$statements" | grep -q '^-- PostgreSQL database dump complete' ||
  stop "$backup isn't a whole backup from pg_dump"

sql --output=/dev/null --command=begin --file="$statements" --file=- <<SQL
reset search_path;
update clerk set token_hash = null;
select setval('docket_case_number_seq', greatest($highest, last_value)) from docket_case_number_seq;
commit;
SQL
echo "Restored. No clerk has a token until the admin issues one."
