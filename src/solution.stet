// Joins the steps from the moments to the rule and its errors, so that one set of claims covers all
// that the command reports.
import ./content { has_values }
import ./errors { is_error }
import ./fraction { Fraction }
import ./numeral { Digits }
import ./orthogonal { PointCount, Support, meet_conditions }
import ./rule { Rule }

// There's an error for each moment that the rule reproduces.
pub data Solution { rule: Rule, errors: List<Fraction> }

pub fn solve(
  moments: [Fraction],
  points: PointCount,
  support: Support,
  digits: Digits,
) -> Solution {
  // The rule is the one that was asked for, and it's made from these moments.
  claim if succeeds {
    result.rule.nodes.size == points
      and 2 * points <= moments.size
      and has_values(result.rule.family.moments, moments[..2 * points])
      and meet_conditions(result.rule.family.moments.numerators, 2 * points, support)
      and result.rule.weight_digits == digits
      and result.rule.point_digits >= digits
  }

  claim if succeeds and support is :positive {
    every node in result.rule.nodes { node.point.value.numerator.value() > 0 }
  }

  claim if succeeds {
    result.errors.size == 2 * points and every order in 0..2 * points {
      is_error(result.errors[order], result.rule.nodes, order, moments[order])
    }
  }

  claim if fails refusal { refusal.is_justified(moments, points, support) }

  gaussian = rule.gaussian(orthogonal.derive(moments, points, support), digits)
  Solution { errors: errors.moment_errors(gaussian.nodes, moments[..2 * points]), rule: gaussian }
}
