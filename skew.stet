// Decides whether one site's yield is too far from that of the other sites together.

must not panic

import ./tally { Tally }

// A yield of 100%, in basis points.
const full_yield = 10_000

pub data SkewRule {
  // The widest gap in yield that's allowed, in basis points from 0 to 10,000. So 1,250 lets a site
  // at 77.5% stand beside a rest at 90%.
  max_gap: Int,
  // How many dies a site needs before it's judged, which is at least 1. The rest need as many.
  min_sample: Int,
}

// How a site's yield compares with the rest's. `low` and `high` raise the skew flag.
pub type Standing = too_few | in_line | low | high

pub fn SkewRule.is_valid(self) -> Bool { 0 <= @max_gap <= full_yield and @min_sample >= 1 }

// Whether a.passed / a.dies is more than `gap` basis points above b.passed / b.dies. Both sides are
// multiplied out, so nothing is rounded.
spec fn leads(a: Tally, b: Tally, gap: Int) -> Bool {
  10_000 * a.passed * b.dies() > 10_000 * b.passed * a.dies() + gap * a.dies() * b.dies()
}

pub spec fn SkewRule.demands(self, site: Tally, rest: Tally) -> Standing {
  if site.dies() < @min_sample or rest.dies() < @min_sample { return :too_few }
  if leads(rest, site, @max_gap) { return :low }
  if leads(site, rest, @max_gap) { :high } else { :in_line }
}

pub fn SkewRule.standing(self, site: Tally, rest: Tally) -> Standing {
  proved require @is_valid()
  proved require site.dies() + rest.dies() <= Size.largest()

  claim result == @demands(site, rest)

  // A site that yields as well as the rest is never blamed for losing dies.
  claim if site.passed * rest.failed >= rest.passed * site.failed { result != :low }

  // A dead site never goes unnoticed beside perfect ones, unless the rule allows any gap.
  claim if site.passed == 0 and rest.failed == 0 and @max_gap < 10_000 {
    result == :low or min(site.failed, rest.passed) < @min_sample
  }

  site_dies = site.passed + site.failed
  rest_dies = rest.passed + rest.failed
  if site_dies < @min_sample or rest_dies < @min_sample { return :too_few }

  // Both of these are in basis points, times `site_dies * rest_dies`.
  lead = (i128(site.passed) * rest_dies - i128(rest.passed) * site_dies) * full_yield
  allowed = i128(site_dies) * rest_dies * @max_gap
  if lead < -allowed { :low } else if lead > allowed { :high } else { :in_line }
}
