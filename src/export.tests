// The proofs stop at the tree that's read and the analysis that's printed. This test covers the way
// from a plan's text to its JSON.
import random
import ./helpers { call_of, goal_of }
import ./model { Run, is_affordable }

fn lowest_terms(top: Int, bottom: Int) -> Text {
  common = top.gcd(bottom)
  "{top / common}/{bottom / common}"
}

// `advised` has the runs of the report's last column.
fn model_figures(runs: [Run], advised: [Run], has_retry: Bool) -> Figures {
  answers = runs.filter(run => run.is_answered).map(run => run.end).sorted()
  firsts = model.count_sent(runs, :first)
  backups = model.count_sent(runs, :backup)
  retries = model.count_sent(runs, :retry)
  var ends = runs.map(run => run.end).sorted()
  ends.dedup()

  shares = [("50", 5000), ("75", 7500), ("90", 9000), ("99", 9900), ("99.9", 9990), ("99.99", 9999)]
  var percentiles_ms = Map<Text, Size?>()
  for (name, share) in shares {
    rank = (runs.size * share).ceil_div(10_000)
    percentiles_ms[name] = if rank <= answers.size { answers[rank - 1] } else { none }
  }

  var of_answered = Map<Text, Size?>()
  of_answered["75"] = if answers.is_empty() {
    none
  } else {
    answers[(answers.size * 3).ceil_div(4) - 1]
  }

  is_never = advised.count(run => run.is_answered) * 4 < advised.size * 3

  Figures {
    percentiles_ms,
    answered_percentiles_ms: if is_never { of_answered } else { none },
    answered: lowest_terms(answers.size, runs.size),
    failed: lowest_terms(runs.size - answers.size, runs.size),
    first_calls: lowest_terms(firsts, runs.size),
    backup_calls: lowest_terms(backups, runs.size),
    retry_calls: if has_retry { lowest_terms(retries, runs.size) } else { none },
    extra_traffic: lowest_terms(backups + retries, firsts),
    outcomes: ends.map(ms => Outcome {
      ms,
      answered: lowest_terms(runs.count(run => run.end == ms and run.is_answered), runs.size),
      failed: lowest_terms(runs.count(run => run.end == ms and not run.is_answered), runs.size),
    }),
  }
}

test "the JSON for a plan has the model's figures, with every kind of advice" {
  var kinds = Set<(Text, Bool)>()
  for seed in 0..600 {
    var rng = random.new(u64(seed))
    tree = model.random_tree(edit rng, 1 + seed % 6)
    text = model.plan_text(tree)
    allowance = [10, 50, 400][rng.below(3)]
    step = 1 + rng.below(3)
    goal = goal_of("75", "{allowance}", step)
    shown = json.decode<Export>(to_json(analysis.of(call_of(tree), goal), true))

    runs = model.runs(tree, none)
    advised = model.runs(tree, shown.delay_ms)
    expect shown.baseline == model_figures(runs, advised, text.contains("retry"))
    if shown.delay_ms is some(delay) {
      expect shown.advice == "send_after" and delay % step == 0
      expect shown.with_backup == model_figures(advised, advised, text.contains("retry"))
      expect is_affordable(advised, allowance)
    } else {
      expect shown.with_backup is none
      expect shown.advice
        == if not text.contains("auto") {
          "not_asked"
        } else if is_affordable(runs, allowance) {
          "no_backup"
        } else {
          "over_allowance"
        }
    }

    kinds.add((shown.advice, shown.baseline.answered_percentiles_ms is none))
  }

  // Each comes both with and without the percentile of answered.
  expect kinds.size == 8
}
