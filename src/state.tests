// These tests break each rule in `State.rules` on purpose. The routes never do, so nothing else
// would notice if a rule were weakened or removed.

// Returns the name of the rule that refuses this edit by `user_id`, or "" if it's allowed.
fn refusal(user_id: Str, make_edit: fn(edit State)) -> Text {
  var before = State {}
  before.roles.put("agnes", :agronomist)
  before.roles.put("clem", :clerk)
  rank = if user_id == "admin" { admin_rank } else { 0 }
  var after = copy before, tx = saved_state.fake_tx(user_id, Moment.epoch(), rank)
  make_edit(edit after)
  saved_state.run_rules(before, after, edit tx)
  if tx.broken_rule is some(rule) { "{rule.text()}" } else { "" }
}

test "only the admin gives roles" {
  expect refusal("admin", state => state.roles.put("ann", :clerk)) == ""
  expect refusal(each("ann", "agnes"), state => state.roles.put("ann", :clerk))
    == "only the admin gives roles"
}
