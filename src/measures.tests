import ./fraction { Percent }
import ./helpers { service }

fn at(request: Distribution, percent: Str) -> Size? {
  percentile(request, Percent.of(percent).share)
}

test "a percentile is the first time that reaches its share exactly" {
  call = service([(10, 990), (50, 9), (700, 1)])
  expect at(call, "50") == 10
  expect at(call, "99") == 10
  expect at(call, "99.0000000000000000000001") == 50
  expect at(call, "99.9") == 50
  expect at(call, "100") == 700
}

test "failures never make a percentile look better" {
  cut_short = service([(10, 90), (20, 5), (700, 5)]).with_deadline(30)
  expect at(cut_short, "95") == 20
  expect at(cut_short, "95.1") is none
  expect failure_odds(cut_short).percent_text() == "5.00%"
  expect answer_odds(cut_short).percent_text() == "95.00%"

  fails_fast = service([(10, 1), (20, 1)], [(1, 1)])
  expect at(fails_fast, "50") == 20
  expect at(service([], [(1, 1)]), "1") is none
}

test "a percentile of answered leaves out the failures, early or late" {
  call = service([(10, 9), (50, 1)], [(1, 70), (900, 20)])
  expect answered_percentile(call, Percent.of("90").share) == 10
  expect answered_percentile(call, Percent.of(each("90.0001", "100")).share) == 50
  expect answered_percentile(service([], [(1, 1)]), Percent.of("1").share) is none
}

test "extra traffic is backup calls over first calls" {
  request = service([(1, 1)]).then(service([(10, 9), (100, 1)]).with_backup(10))
  expect first_calls(request).to_fixed(2) == "2.00"
  expect backup_calls(request).to_fixed(2) == "0.10"
  expect retry_calls(request).to_fixed(2) == "0.00"
  expect extra_traffic(request).percent_text() == "5.00%"
}
