import ./sample
import ./shorthand { hosts_of }

test "the made-up pair has every kind of trouble" {
  report = Report(sample.both_hosts())
  expect plain(report)
    == "3 addresses would bounce, 2 would loop and 5 would reach different people"
  expect standfirst(report) == "Of 23 addresses in all, 11 are unchanged and 2 are new."
}

test "the headline leaves out what there's none of" {
  (after, expected, under) = each(
    (
      "a@ mailbox",
      "1 address is unchanged",
      "Of 1 address in all, none is bouncing, looping or rerouted.",
    ),
    (
      "a@ mailbox / b@ mailbox",
      "1 address is new and 1 is unchanged",
      "Of 2 addresses in all, none is bouncing, looping or rerouted.",
    ),
    (
      "a@ alias a@",
      "1 address would loop",
      "Of 1 address in all, none is unchanged and none is new.",
    ),
  )
  report = Report(hosts_of("a@ mailbox", after))
  expect plain(report) == expected and standfirst(report) == under
}
