// These keep database/tables.sql and database/rules.stet true of what the migrations give.
import keys
import sql
import server/db { Schema }
import server/scenarios
import server/test_db
import ./helpers
import ./main

with scenarios
with Keys, keys.KeyChecks = helpers.fake_keys()

const tables: Sql = embed "database/tables.sql"
const rules: Str = embed "database/rules.stet"

// Each column, constraint, index and function that the migrations and tables.sql don't agree on.
// The server library's own are left out.
const differences: Sql = `
  with own as (select * from pg_class where relkind = 'r' and relname !~ '^(st_|acted_once)'),
  items (space, item) as (
    select relnamespace, concat_ws(
        ' ', relname, attname, format_type(atttypid, atttypmod), attcollation::regcollation,
        attnotnull, attgenerated, pg_get_expr(adbin, adrelid))
      from own join pg_attribute on attrelid = own.oid and attnum > 0
      left join pg_attrdef on (adrelid, adnum) = (attrelid, attnum)
    union all select relnamespace, concat_ws(' ', relname, conname, pg_get_constraintdef(rule.oid))
      from own join pg_constraint rule on conrelid = own.oid and contype not in ('t', 'n')
    union all select relnamespace, pg_get_indexdef(indexrelid)
      from own join pg_index on indrelid = own.oid
    union all select pronamespace, pg_get_functiondef(oid)
      from pg_proc where prokind = 'f' and proname !~ '^st_')
  select regexp_replace(item, '(public|migrated)[.]', '', 'g') as item, min(nspname::text)
  from items join pg_namespace on pg_namespace.oid = space and nspname in ('public', 'migrated')
  group by 1 having count(*) <> 2
  `

test "tables.sql has just the tables and functions that the migrations give" {
  set_aside: Sql = "alter schema public rename to migrated; create schema public"
  test_db.run(main.main, Migrations.steps, autostart: false, inserts: [set_aside, tables], () => {
    expect test_db.rows("select count(*) from public.party") == [["0"]]
    expect test_db.rows(differences) == []
  })
}

test "rules.stet has just the rules that are in force" {
  listed = rules.lines()
    .filter_map(line => line.strip_prefix("pub const "))
    .map(rest => copy rest.cut(' ').0)
  helpers.with_server(() => {
    in_force = test_db.rows("""
      select distinct substring(tgname from '^st_rule_(.*)_[0-9]+$') from pg_trigger
      where tgname ~ '^st_rule_'
      """)

    expect in_force.map(row => row[0] else panic("it's a rule's trigger")).sorted()
      == listed.sorted()
  })
}
