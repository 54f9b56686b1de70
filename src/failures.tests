import ./helpers { boot, both_trained }

fn groups_of(failed: [Boot]) -> List<(Departure, Int)> {
  var failures = Failures(Judge(both_trained(["01 10 20 A0"])))
  for one in failed { failures.add("a", one) }
  failures.largest_first().map(group => (group.departure, group.boots))
}

test "a remembered finding is used whatever the times, but not after a gap or for another ending" {
  scripts = ["01 20 gap", "01@1 20@2", "01@5 20@9", "01"]
  failed = scripts.map(script => boot(script, :hung)) + [boot("01", :reset), boot("01", :unknown)]
  expect groups_of(failed) == [
    (:skipped(0x10), 2),
    (:out_of_order(0x20, 0x10), 1),
    (:hung_after(0x01), 1),
    (:reset_after(0x01), 1),
  ]
}

test "failures are still counted when there are too many kinds to remember" {
  failed = List.filled_by(max_remembered + 1, i => boot("01 {(0x100 + i).hex(4)}", :hung))
  expect groups_of(failed + failed).map(group => group.1) == List.filled(failed.size, 2)
}
