// Suggests which workers to restart, and in what order.
import ./survey { Finding }

pub fn is_mixed(finding: Finding) -> Bool { finding.verdict is :mixed(_) }

pub fn is_above_mixed(finding: Finding, findings: [Finding]) -> Bool {
  findings.any(other => is_mixed(other) and other.ancestors.has(finding.process.pid))
}

// A worker that's restarted before its outdated parent would be forked from the old code again. So
// the parent of a mixed worker is as urgent as that worker.
fn can_wait(finding: Finding, findings: [Finding]) -> Bool {
  not is_mixed(finding) and not is_above_mixed(finding, findings)
}

// Whether the ancestors of a worker's ancestor are the worker's too, and fewer, as in any family.
spec fn is_family_tree(findings: [Finding]) -> Bool {
  every elder in findings, child in findings {
    if child.ancestors.has(elder.process.pid) {
      elder.ancestors.size < child.ancestors.size
        and every pid in elder.ancestors { child.ancestors.has(pid) }
    }
  }
}

// Urgent workers come first. Within each group, parents come before children, and then the oldest.
pub fn order(findings: [Finding]) -> List<Finding> {
  claim is_permutation(
    result,
    findings.filter(finding => finding.verdict is :mixed(_) or finding.is_outdated),
  )

  // A mixed worker never waits for one that's only outdated, unless a mixed worker is below that
  // one.
  claim every later in 0..result.size, earlier in 0..later {
    if result[later].verdict is :mixed(_) and result[earlier].verdict is not :mixed(_) {
      any below in findings {
        below.verdict is :mixed(_) and below.ancestors.has(result[earlier].process.pid)
      }
    }
  }

  // No worker is restarted just to be forked again from an ancestor that's still on old code.
  claim if is_family_tree(findings) {
    every later in 0..result.size, earlier in 0..later {
      not result[earlier].ancestors.has(result[later].process.pid)
    }
  }

  ordered = findings
    .filter(finding => is_mixed(finding) or finding.is_outdated)
    .sorted_by(
      finding => (can_wait(finding, findings), finding.ancestors.size, finding.process.started)
    )

  prove every elder in ordered, child in ordered {
    if is_family_tree(findings) and child.ancestors.has(elder.process.pid) {
      elder.ancestors.size < child.ancestors.size
        and (can_wait(child, findings) or not can_wait(elder, findings))
    }
  }

  ordered
}
