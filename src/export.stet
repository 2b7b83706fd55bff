// The report that programs read: JSON, with all odds as exact fractions such as "99/100".

import json { Json }
import ./analysis { Advice, Analysis }
import ./distribution { Distribution }
import ./measures

data Export { advice: Text, delay_ms: Size?, baseline: Figures, with_backup: Figures? }

data Figures {
  percentiles_ms: Map<Text, Size?>,
  answered_percentiles_ms: Map<Text, Size?>?,
  answered: Text,
  failed: Text,
  first_calls: Text,
  backup_calls: Text,
  retry_calls: Text?,
  extra_traffic: Text,
  outcomes: List<Outcome>?,
}

data Outcome { ms: Size, answered: Text, failed: Text }

Export is Json

pub fn to_json(analysis: Analysis, with_outcomes: Bool) -> Text {
  var export = Export {
    advice: advice_name(analysis.advice),
    delay_ms: none,
    baseline: figures(analysis.baseline, analysis, with_outcomes),
    with_backup: none,
  }

  if analysis.advice is :send_after(delay, request) {
    export.delay_ms = delay
    export.with_backup = figures(request, analysis, with_outcomes)
  }

  "{json.encode(export)}\n"
}

table advice_name(advice: Advice) -> Str {
  :not_asked        => "not_asked"
  :send_after(_, _) => "send_after"
  :no_backup        => "no_backup"
  :over_allowance   => "over_allowance"
}

fn figures(request: Distribution, analysis: Analysis, with_outcomes: Bool) -> Figures {
  target = analysis.goal.percentile
  Figures {
    percentiles_ms: Map.of(analysis.percentiles(), percent => {
      (percent.digits, measures.percentile(request, percent.share))
    }),
    answered_percentiles_ms: if analysis.is_percentile_never() {
      Map.of_pairs([(target.digits, measures.answered_percentile(request, target.share))])
    } else {
      none
    },
    answered: measures.answer_odds(request).exact_text(),
    failed: measures.failure_odds(request).exact_text(),
    first_calls: measures.first_calls(request).exact_text(),
    backup_calls: measures.backup_calls(request).exact_text(),
    retry_calls: if analysis.has_retry { measures.retry_calls(request).exact_text() } else { none },
    extra_traffic: measures.extra_traffic(request).exact_text(),
    outcomes: if with_outcomes { outcomes(request) } else { none },
  }
}

fn outcomes(request: Distribution) -> List<Outcome> {
  measures.outcomes(request).map(outcome => Outcome {
    ms: outcome.ms,
    answered: outcome.answered.exact_text(),
    failed: outcome.failed.exact_text(),
  })
}
