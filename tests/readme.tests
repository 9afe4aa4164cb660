// README.md is how a reader finds the law behind a rule.

const readme: Str = embed "../README.md"
const proved: Str = embed "../proved.stet"

test "README.md names every law in proved.stet" {
  laws = proved.lines().filter_map(line => line.strip_prefix("pub proof fn ")?.cut('(').0)
  expect not laws.is_empty()
  for law in laws { expect readme.contains("`{law}`") }
}
