// The work that may still be spent on a change, in units of about one token looked at.

pub data Budget { left: Size }

// An effort that's too large to multiply out is as good as no limit.
pub fn Budget.new(tokens: Size, effort: Size) -> Budget {
  Budget { left: min(Int(tokens).saturating_mul(effort), 1 << 56) }
}

// Returns false if that uses up what's left.
pub fn Budget.spend(edit self, work: Int) -> ignorable Bool {
  proved require work >= 0
  claim @left == max(old @left - work, 0) and result == (@left > 0)

  @left = max(@left - work, 0)
  @left > 0
}

// Sets aside up to `most` for a job that could use any amount.
pub fn Budget.lend(edit self, most: Size) -> Budget {
  share = Budget { left: min(most, @left) }
  @left -= share.left
  share
}

pub fn Budget.take_back(edit self, share: Budget) { @left = min(@left + share.left, 1 << 56) }
