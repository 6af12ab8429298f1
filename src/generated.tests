// Drawn newsletters have to look the same after inlining. The drawn tests of each
// feature are with its other tests.
import ./comparison { check_against_model }
import ./writer { generated_newsletter }

test "a newsletter looks the same after inlining, and a second run changes nothing" (
  seed: u64,
  keep_unused: Bool,
) {
  _ = check_against_model(generated_newsletter(seed, :varied), keep_unused)
}

test "a newsletter looks the same after inlining, for 500 fixed seeds" {
  set_time_limit(120s)
  keep_unused = each(false, true)
  for seed in 0..500 {
    _ = check_against_model(generated_newsletter(u64(seed), :varied), keep_unused)
  }
}

test "most crowded newsletters need no report about their order" {
  set_time_limit(120s)
  var reported = 0
  for seed in 0..1000 {
    if check_against_model(generated_newsletter(u64(seed), :basic)) { reported += 1 }
  }

  expect 0 < reported < 250
}
