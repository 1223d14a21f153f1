// Words the audits for the person who runs the command. None of this is fit to publish.
import unicode
import ./audit { Audit, choose }
import ./release { Comparison }

pub fn summary(comparison: Comparison) -> Text {
  winner = choose(comparison.audits)?.method
  var lines: List<List<Text>> = [["method", "hidden cells", "their sum", "audit"]]
  for audit in comparison.audits {
    outcome = if audit.method == winner { "passed, chosen" } else { verdict(audit) }
    lines.push([audit.method.name, "{audit.hidden.size}", "{audit.hidden_sum}", outcome])
  }

  cells = comparison.requirement.sensitive.size.with_noun("sensitive cell", "sensitive cells")
  "{cells}, required range {comparison.requirement.range}\n"
    + unicode.format_table(lines, [:left, :right, :right]).trim_end()
}

fn verdict(audit: Audit) -> Text {
  if audit.passed() { "passed" } else { "failed, {audit.exposed.size} exposed" }
}
