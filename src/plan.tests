import ./helpers { service }

fn problem(text: Str) -> Text {
  _ = parse(text) catch e { return "{e.line}:{e.column}: {e.message}" }
  "none"
}

fn problem_in_request(request: Str) -> Text { problem("service a \{ 1ms: 1 }\nrequest\n{request}") }

test "a plan has services, comments and a tree of calls" {
  a = Call.known(service([(5, 9), (2000, 1)], [(7, 3)]))
  b = Call.known(service([(1, 1)]))
  text = [
    `service a { 5ms: 9, 2s: 1  # the slow one`,
    `  7ms: 3 failed }`,
    `service backup-db.eu_1 { 1ms: 1, }`,
    `request deadline 1s sequence {`,
    `  backup 0ms a`,
    `  parallel { 3 x backup auto a, backup-db.eu_1 }`,
    `  quorum 1 { 2 x a }`,
    `}`,
  ].join("\r\n")

  fan_out =
    Call.quorum(4, [Repeat { copies: 3, call: :backup(:auto, a) }, Repeat { copies: 1, call: b }])

  expect parse(text).request == :deadline(1000, :sequence([
    Repeat { copies: 1, call: :backup(:fixed(0), a) },
    Repeat { copies: 1, call: fan_out },
    Repeat { copies: 1, call: :quorum(1, [Repeat { copies: 2, call: a }]) },
  ]))
}

test "a retry has a count, and may have a wait that may double" {
  a = Call.known(service([(1, 1)]))
  text = `service a { 1ms: 1 } service after-hours { 1ms: 1 } request `
  expect parse("{text} retry 1 {each("a", "after 0ms a", "after-hours")}").request
    == :retry(Retries { most: 1 }, a)
  expect parse("{text} retry 20 after 2s a").request
    == :retry(Retries { most: 20, first_wait: 2000 }, a)

  doubling = Retries { most: 3, first_wait: 10, is_doubling: true }
  expect parse("{text} sequence \{ 4 x retry 3 after 10ms doubling retry 2 a }").request
    == :sequence([Repeat { copies: 4, call: :retry(doubling, :retry(Retries { most: 2 }, a)) }])
}

test "a mistake in a retry is named, with its place" {
  expect problem_in_request(
    "retry {each("0", "21", "-1", "1.5", "9".repeat(30), "a", "after 1ms")} a"
  ) == "3:7: expected the number of retries, from 1 to 20"
  expect problem_in_request("retry 2 {each("doubling", "doubling after 1ms")} a")
    == "3:9: `doubling` needs a wait before it, as in `after 10ms doubling`"
  expect problem_in_request("retry 2 after {each("", "auto", "doubling", "10", "-1ms")} a")
    .ends_with(": expected a whole number and its unit, as in `250ms` or `2s`")
  expect problem_in_request("retry 2 after 1ms {each("", "after 1ms a", "2 x a")}")
    .starts_with("3:19: expected a service's name")

  keyword = each("retry", "after", "doubling")
  expect problem("service {keyword} \{ 1ms: 1 }")
    == "1:9: `{keyword}` is a keyword, so it can't name a service"
}

test "a mistake in a service is named, with its place" {
  expect problem("") == "1:1: expected `service` or `request`"
  expect problem(`service 9 {}`) == "1:9: expected a service's name, which starts with a letter"
  expect problem(`service quorum {}`) == "1:9: `quorum` is a keyword, so it can't name a service"
  expect problem(`service a { 1ms: 1 } service a {}`) == "1:30: `a` is declared twice"
  expect problem(`service a { 1ms: 0 }`) == "1:9: `a` has no samples"
  expect problem(`service a { 0ms: 1 }`) == "1:13: a response time has to be at least 1ms"
  expect problem(`service a { 1ms: 1`) == "1:19: expected a closing brace"
  expect problem("service a \{ 1ms: {each("-1", "0.5", "")} }")
    .ends_with("a whole number of samples")
  expect problem("service a \{ {each("5", "1.5s", "-1ms", "2m", "ms")}: 1 }")
    == "1:13: expected a whole number and its unit, as in `250ms` or `2s`"
  expect problem(`service a { 99999999999999999s: 1 }`) == "1:13: this time is too long"
}

fn cumulative_plan(entries: Str) -> Text { "service a cumulative \{\n{entries}\n}\nrequest a" }

test "a cumulative bucket holds its count less that of the time before it, in any order" {
  entries = each("5ms: 0, 10ms: 7, 15ms: 7, 1s: 9", "1s: 9 10ms: 7 5ms: 0 15ms: 7,")
  expect parse(cumulative_plan(entries)).request == :known(service([(10, 7), (1000, 2)]))

  huge = "1{"0".repeat(30)}"
  expect parse(cumulative_plan("1ms: {"9".repeat(30)}, 2ms: {huge}")).request
    == parse("service a \{ 1ms: {"9".repeat(30)}, 2ms: 1 } request a").request
}

test "failures are a cumulative series of their own" {
  expect parse(cumulative_plan("5ms: 60, 1s: 4 failed, 25ms: 90, 5ms: 3 failed")).request
    == :known(service([(5, 60), (25, 30)], [(5, 3), (1000, 1)]))
  expect parse(cumulative_plan("5ms: 2 failed")).request == :known(service([], [(5, 2)]))
}

test "`cumulative` is special only just after a service's name" {
  expect parse(`service cumulative { 1ms: 1, 2ms: 1 } request cumulative`).request
    == :known(service([(1, 1), (2, 1)]))
  expect parse(`service cumulative cumulative{ 1ms: 1, 2ms: 1 } request cumulative`).request
    == :known(service([(1, 1)]))
  expect problem("service a {each("Cumulative", "cumulatively")} \{ 1ms: 1 }").starts_with("1:11:")
}

test "a repeated time or a lower count in a cumulative series is named, with its place" {
  repeated = "this cumulative series already has a count for that time"
  expect problem(cumulative_plan("1s: 5, 2ms: 1\n  1000ms: {each(4, 5, 6)}")) == "3:3: {repeated}"
  expect problem(cumulative_plan("1s: 0 failed, 1s: 5, 1s: 0 failed")) == "2:22: {repeated}"

  lower = "a cumulative count can't be lower than that of an earlier time"
  expect problem(cumulative_plan("1ms: 9, # a comment\n 2ms: 8")) == "3:2: {lower}"
  expect problem(cumulative_plan("3ms: 1, 2ms: 0, 1ms: 9")) == "2:9: {lower}"
  expect problem(cumulative_plan("1ms: 9 failed, 2ms: 9, 3ms: 8 failed")) == "2:24: {lower}"
  expect problem(cumulative_plan("1ms: 9 failed, 2ms: 8 failed, 3ms: 2, 4ms: 1")) == "2:39: {lower}"
}

test "a cumulative service needs samples, and times above zero" {
  expect problem(cumulative_plan(each("", "1ms: 0, 1ms: 0 failed"))) == "1:9: `a` has no samples"
  expect problem(cumulative_plan("0ms: 0, 1ms: 1")) == "2:1: a response time has to be at least 1ms"
}

test "`+Inf` adds no bucket, wherever it's written" {
  entries = each(
    "1ms: 2, 3ms: 5, +Inf: 5",
    "+Inf:5 3ms:5 1ms:2",
    "1ms: 2, +Inf: 0 failed, 3ms: 5",
    "1ms: 2, 3ms: 5, {1 << 56}ms: 5, +Inf: 5",
  )

  expect parse(cumulative_plan(entries)).request == :known(service([(1, 2), (3, 3)]))
}

test "`+Inf` is spelled just so, once in a series, and only in a cumulative service" {
  expect problem(cumulative_plan("1ms: 1, {each("Inf", "+inf", "+ Inf", "-Inf", "+Infms")}: 1"))
    == "2:9: expected a whole number and its unit, as in `250ms` or `2s`"
  expect problem(cumulative_plan("+Inf: 5, 1ms: 5, +Inf: 5"))
    == "2:18: this cumulative series already has a count for that time"
  expect problem(cumulative_plan("+Inf: 4, 1ms: 5"))
    == "2:1: a cumulative count can't be lower than that of an earlier time"
  expect problem(`service b cumulative { 1ms: 1 } service a { +Inf: 0 }`)
    == "1:45: `+Inf` is only for a service with `cumulative` after its name"
  expect problem_in_request("deadline +Inf a").starts_with("3:10: expected a whole number")
}

test "calls that only `+Inf` counts are refused, and never left out" {
  entries = each(
    "+Inf: 100, 1s: 96",
    "+Inf: 100",
    "+Inf: 100, 1s: 96, 2s: 4 failed",
    "+Inf: 4 failed, 1s: 96",
    "+Inf: 4 failed, 1s: 3 failed, 1s: 96, +Inf: 96",
  )

  expect problem(cumulative_plan(entries))
    == "2:1: `+Inf` counts calls slower than every time in its cumulative series: add their time"
}

test "a mistake in the request is named, with its place" {
  expect problem_in_request("b") == "3:1: no service named `b` is declared above"
  expect problem_in_request(each("", "2 x a", "request")).starts_with("3:1: expected a service's")
  expect problem_in_request("a a").starts_with("3:3: expected the end of the plan")
  expect problem_in_request(`sequence {}`) == "3:11: expected at least one call"
  expect problem_in_request("quorum {each(-1, 0, 4)} \{ a, 2 x a }")
    == "3:8: this quorum can need from 1 to 3 answers"
  expect problem_in_request(`quorum { a }`).starts_with("3:8: expected the number of answers")
  expect problem_in_request(`parallel { 2 a }`).starts_with("3:12: expected a number of copies")
  expect problem_in_request(`parallel { 0 x a }`).starts_with("3:12: there can be from 1 to")
  expect problem_in_request("deadline 0ms a") == "3:10: a deadline has to be at least 1ms"
  expect problem_in_request("deadline 1s ".repeat(2_000)).ends_with("calls are nested too deeply")
}

test "a plan with any one word changed is refused, or can be worked out" {
  var words = `service a { 1ms : 1 } request deadline 9ms quorum 2 { 2 x backup 1ms a , sequence { a } }`.words()
    .list()
  words[each(0..words.size)] = each("", "a", "0", "3", "0ms", "auto", "backup", "\{", "}", ",", "é")
  plan = parse(words.join(" ")) catch _ { return }
  call = plan.request
  expect call.distribution(1).answered.sum() == call.distribution(1).total
}

test "a retry with any one word changed is refused, or can be worked out" {
  var words = `service a { 1ms : 1 failed } request retry 2 after 3ms doubling a`.words().list()
  words[each(0..words.size)] = each("", "a", "0", "20", "0ms", "auto", "retry", "after", "doubling")
  plan = parse(words.join(" ")) catch _ { return }
  call = plan.request
  request = call.distribution(none)
  expect request.answered.sum().add(request.failed.sum()) == request.total
}

test "a request is refused if its odds could need too many bits, however its calls multiply" {
  too_many = each(
    `parallel { 4294967295 x a }`,
    `sequence { 4294967295 x a }`,
    `deadline 1s quorum 1 { 10000000 x a, a }`,
    `parallel { 4000 x sequence { 4000 x a } }`,
    `backup auto parallel { 5000001 x a }`,
    `retry 1 parallel { 5000001 x a }`,
    `parallel { 476191 x retry 20 a }`,
    "{"retry 20 ".repeat(6)} a",
    "{"backup 1ms ".repeat(24)} a",
    "{"backup auto ".repeat(900)} a",
  )

  expect problem_in_request(too_many)
    == "3:1: this request makes too many calls: its odds could need over 10,000,000 bits"
}

test "a request may need exactly the most bits, and larger counts need more" {
  expect problem_in_request(`parallel { 10000000 x a }`) == "none"
  expect problem_in_request(`backup auto parallel { 5000000 x a }`) == "none"
  expect problem_in_request(`retry 19 parallel { 500000 x a }`) == "none"
  expect problem(`service a { 1ms: 1023 } request parallel { 1000000 x a }`) == "none"
  expect problem(`service a { 1ms: 1024 } request parallel { 1000000 x a }`)
    .contains("too many calls")
}
