// Reads a plan, which declares some services and then the request that calls them. README.md
// describes the format.

import big { Nat }
import scan { Scanner }
import ./calls { Call, Delay, Repeat }
import ./cumulative { Entry }
import ./cumulative_guess
import ./distribution { Bucket, Copies, Distribution, Millis, Retries, RetryCount, max_retries }
import ./request_size { max_odds_bits }

const name_bytes = ascii_set_where(c => c is 'a'..='z' | 'A'..='Z' | '0'..='9' | '_' | '-' | '.')

type Keyword =
  | service
  | request
  | sequence
  | parallel
  | quorum
  | deadline
  | backup
  | retry
  | after
  | doubling

// `look_cumulative` names the ordinary services whose counts may be running totals, as declared.
pub data Plan { request: Call, look_cumulative: List<Text> }

type Parser { input: Scanner, services: Map<Text, Distribution> }

pub fn parse(text: Str) -> Plan fails scan.ParseError {
  var parser = Parser { input: scan.new(text, scan.Comments { line: "#" }), services: Map() }
  var look_cumulative = List<Text>()
  while parser.input.eat_keyword("service", name_bytes) {
    service = parser.service()
    parser.declare(service)
    if service.needs_warning() { look_cumulative.push(service.name) }
  }

  if not parser.input.eat_keyword("request", name_bytes) {
    fail parser.input.error("expected `service` or `request`")
  }

  _ = parser.input.skip_to_token()
  start = parser.input.offset()
  request = parser.call() catch TooDeep(_) {
    fail parser.input.error("calls are nested too deeply")
  }

  if parser.input.skip_to_token() is not none {
    fail parser.input.error(
      "expected the end of the plan, which has one request, after its services"
    )
  }

  if request_size.is_too_large(request) {
    fail parser.input.error_at(
      start,
      "this request makes too many calls: its odds could need over {max_odds_bits.with_commas()} bits",
    )
  }

  Plan { request, look_cumulative }
}

// A service as it's declared. `start` is where its name is.
data Service { start: Size, name: Text, is_cumulative: Bool, buckets: List<Bucket> }

fn Service.needs_warning(self) -> Bool {
  not @is_cumulative and cumulative_guess.looks_cumulative(@buckets)
}

fn Parser.declare(edit self, service: Service) {
  @services[service.name] = Distribution.from_histogram(service.buckets)
    else fail @input.error_at(service.start, "`{service.name}` has no samples")
}

fn Parser.service(edit self) -> Service {
  (start, name) = @word()
  if not (name.get(0) is some(first) and first.is_letter()) {
    fail @input.error_at(start, "expected a service's name, which starts with a letter")
  }

  if Keyword.from_name(name) is not none {
    fail @input.error_at(start, "`{name}` is a keyword, so it can't name a service")
  }

  if @services.has(name) { fail @input.error_at(start, "`{name}` is declared twice") }

  is_cumulative = @input.eat_keyword("cumulative", name_bytes)
  Service { start, name, is_cumulative, buckets: @buckets(is_cumulative) }
}

fn Parser.buckets(edit self, is_cumulative: Bool) -> List<Bucket> {
  @input.expect_token("\{")
  var entries = List<Entry>()
  while @has_next_item() {
    entries.push(@entry(is_cumulative))
    _ = @input.eat_token(",")
  }

  if not is_cumulative { return ordinary_buckets(entries) }
  cumulative.to_buckets(entries) catch e { fail @input.error_at(e.start, e.problem.message) }
}

fn ordinary_buckets(take entries: List<Entry>) -> List<Bucket> {
  var buckets = List<Bucket>()
  buckets.reserve(entries.size)
  for entry in take entries {
    ms = entry.ms else panic("`+Inf` was read in an ordinary service")
    buckets.push(Bucket { ms, is_failure: entry.is_failure, count: entry.count })
  }

  buckets
}

// Reads one of a histogram's entries, such as `250ms: 3 failed`.
fn Parser.entry(edit self, is_cumulative: Bool) -> Entry {
  start = @input.offset()
  is_infinite = @input.eat_keyword("+Inf", name_bytes)
  if is_infinite and not is_cumulative {
    fail @input.error_at(start, "`+Inf` is only for a service with `cumulative` after its name")
  }

  ms: Millis? = if is_infinite { none } else { @positive_time("a response time") }
  @input.expect_token(":")
  (count_at, digits) = @word()
  count = Nat.parse_decimal(digits)
    else fail @input.error_at(count_at, "expected a whole number of samples")
  Entry { start, ms, count, is_failure: @input.eat_keyword("failed", name_bytes) }
}

fn Parser.call(edit self) -> Call {
  max_depth 1_000  // This keeps the parser, and whatever walks its tree, within the stack.

  (start, word) = @word()
  match Keyword.from_name(word) {
    some(:sequence) => :sequence(@group())
    some(:parallel) => {
      members = @group()
      :quorum(count_calls(members), members)
    }
    some(:quorum) => {
      (needed_at, digits) = @word()
      needed = digits.to_int()
        else fail @input.error_at(needed_at, "expected the number of answers that the quorum needs")
      members = @group()
      if not (1 <= needed <= count_calls(members)) {
        fail @input.error_at(
          needed_at,
          "this quorum can need from 1 to {count_calls(members)} answers",
        )
      }

      :quorum(needed, members)
    }
    some(:deadline) => {
      limit = @positive_time("a deadline")
      :deadline(limit, @call())
    }
    some(:backup) => {
      delay: Delay = if @input.eat_keyword("auto", name_bytes) { :auto } else { :fixed(@time()) }
      :backup(delay, @call())
    }
    some(:retry) => {
      retries = @retries()
      :retry(retries, @call())
    }
    none if word.get(0) is some(first) and first.is_letter() => :known(
      @services.get(word)
        else fail @input.error_at(start, "no service named `{word}` is declared above")
    )
    else => fail @input.error_at(
      start,
      "expected a service's name, `sequence`, `parallel`, `quorum`, `deadline`, `backup` or `retry`",
    )
  }
}

// Reads the `3 after 10ms doubling` between `retry` and its call.
fn Parser.retries(edit self) -> Retries {
  (start, digits) = @word()
  count = if digits.to_int() is some(number) { RetryCount.of(number) } else { none }
  most = count
    else fail @input.error_at(start, "expected the number of retries, from 1 to {max_retries}")
  if @input.eat_keyword("after", name_bytes) {
    first_wait = @time()
    return Retries { most, first_wait, is_doubling: @input.eat_keyword("doubling", name_bytes) }
  }

  _ = @input.skip_to_token()
  next = @input.offset()
  if @input.eat_keyword("doubling", name_bytes) {
    fail @input.error_at(next, "`doubling` needs a wait before it, as in `after 10ms doubling`")
  }

  Retries { most }
}

fn count_calls(members: [Repeat]) -> Int { members.sum(member => member.copies) }

fn Parser.group(edit self) -> List<Repeat> {
  @input.expect_token("\{")
  start = @input.offset()
  var repeats = List<Repeat>()
  while @has_next_item() {
    copies = @copies()
    repeats.push(Repeat { copies, call: @call() })
    _ = @input.eat_token(",")
  }

  if repeats.is_empty() { fail @input.error_at(start, "expected at least one call") }
  repeats
}

// Returns false after reading the brace that ends a list.
fn Parser.has_next_item(edit self) -> Bool {
  if @input.skip_to_token() is none { fail @input.error("expected a closing brace") }
  not @input.eat("}")
}

// Reads the `40 x` that may come before a call in a group.
fn Parser.copies(edit self) -> Copies {
  if not (@input.skip_to_token() is some(first) and first.is_digit()) { return 1 }

  (start, digits) = @word()
  number = if @input.eat_keyword("x", name_bytes) { digits.to_int() } else { none }
  count = number else fail @input.error_at(start, "expected a number of copies, as in `40 x shard`")
  Copies.of(count) else fail @input.error_at(start, "there can be from 1 to 4,294,967,295 copies")
}

fn Parser.positive_time(edit self, what: Str) -> Millis {
  _ = @input.skip_to_token()
  start = @input.offset()
  Millis.of(@time()) else fail @input.error_at(start, "{what} has to be at least 1ms")
}

fn Parser.time(edit self) -> Size {
  (start, word) = @word()
  in_ms = word.strip_suffix("ms")
  digits = (in_ms else word.strip_suffix("s")) else ""
  number = Nat.parse_decimal(digits)
    else fail @input.error_at(start, "expected a whole number and its unit, as in `250ms` or `2s`")
  ms = if in_ms is none { number.mul(Nat.from_u64(1_000)) } else { number }
  if ms.to_u64() is some(small) and Size.of(small) is some(size) { return size }
  fail @input.error_at(start, "this time is too long")
}

// Returns the next word, which may be empty, and where it starts.
fn Parser.word(edit self) -> (Size, Text) {
  _ = @input.skip_to_token()
  start = @input.offset()
  (start, @input.eat_word(name_bytes))
}
