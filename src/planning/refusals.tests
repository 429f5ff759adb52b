import ../samples { yard }

test "a refusal ends with advice, if there's any to give" {
  expect Refusal.sways_into_landing.explain(yard).ends_with("as it's lowered. Raise --clearance")
  expect Refusal.too_wild.explain(yard).ends_with("its cable. Lower --acceleration or --speed")
  expect Refusal.too_slow.explain(yard) == "the move would take more than an hour to show"
}
