import keys
import server/scenarios
import server/test_db
import ./scenes/helpers { test_keys, with_server }

const source: Str = embed "database.stet"

test "the top of database.stet lists exactly the rules and triggers that are in force"
    with scenarios, Keys, keys.KeyChecks = test_keys() {
  items = source.lines().filter_map(line => line.strip_prefix("// - "))
  listed = items.flat_map(item => item.cut(':').0.split(',').map(name => "{name.trim()}"))
  with_server(() => {
    // The library makes each of db_rules' rules from numbered triggers.
    in_force = test_db.rows("""
      select distinct regexp_replace(tgname, '^st_rule_|_[0-9]+$', '', 'g') from pg_trigger
      where not tgisinternal
      """)
    expect listed.sorted() == in_force.map(row => row[0] else panic("it has a name")).sorted()
  })
}
