// A wasted spark fires two cylinders at once, which are half the firing order apart. So a hump is
// known to be one of a pair, and the cycle could as well begin at its other half.
import ./analysis { Analysis }
import ./verdict { Finding }

pub fn partner(slot: Size, count: Size) -> Size {
  require slot < count and count % 2 == 0
  claim result < count and 2 * (result - slot).abs() == count

  if slot < count / 2 { slot + count / 2 } else { slot - count / 2 }
}

pub fn halves_swapped(findings: [Finding]) -> List<Finding> {
  require findings.size % 2 == 0
  claim result.size == findings.size
    and every slot, finding in result { finding == findings[partner(slot, findings.size)] }

  List.filled_by(findings.size, slot => findings[partner(slot, findings.size)])
}

spec fn has_weakest_early(findings: [Finding]) -> Bool {
  any slot in 0..findings.size / 2 {
    every other in findings { findings[slot].strength <= other.strength }
  }
}

// Returns the findings as the report's table has them.
pub fn in_table_order(analysis: Analysis) -> List<Finding> {
  claim result.size == analysis.findings.size
  claim if analysis.is_paired() {
    (result == analysis.findings or result == halves_swapped(analysis.findings))
      and has_weakest_early(result)
  } else {
    result == analysis.findings
  }

  findings = analysis.findings
  if not analysis.is_paired() { return findings }

  weakest = findings.find_min_by(finding => finding.strength) else panic("there are cylinders")
  if weakest < findings.size / 2 { return findings }

  swapped = halves_swapped(findings)
  prove swapped[weakest - findings.size / 2] == findings[weakest]
  swapped
}

// In a tie, the earlier row is the weaker.
fn is_weaker(findings: [Finding], row: Size) -> Bool {
  other = partner(row, findings.size)
  (findings[row].strength, row) < (findings[other].strength, other)
}

// Puts each pair of `findings` the same way around as that pair is in `model`.
pub fn matched_to(findings: [Finding], model: [Finding]) -> List<Finding> {
  require findings.size == model.size and findings.size % 2 == 0
  claim result.size == findings.size

  // Each pair keeps its own two humps, and the weaker goes where the model's weaker is.
  claim every row in 0..findings.size / 2 {
    later = row + findings.size / 2
    if (findings[row].strength <= findings[later].strength)
        == (model[row].strength <= model[later].strength) {
      result[row] == findings[row] and result[later] == findings[later]
    } else {
      result[row] == findings[later] and result[later] == findings[row]
    }
  }

  List.filled_by(findings.size, row => {
    is_alike = is_weaker(findings, row) == is_weaker(model, row)
    findings[if is_alike { row } else { partner(row, findings.size) }]
  })
}
