// How a node moves on to a new month, and drops old ones.
part of node

// A clock that goes back is ignored, since going back would take away this month's articles.
pub fn Node.set_clock(edit self, month: Month) {
  claim @month == max(month, old @month)

  // A month starts with the records that were made in it, and nothing from before.
  claim match (old @ledgers).get(@month) {
    some(waiting) => identical(@current(), waiting)
    none => @current().log().is_empty()
  }

  // Last month is kept as it was, and so is every month to come.
  claim every other: Month {
    if other == @month - 1 or other > @month {
      identical(@ledgers.get(other), (old @ledgers).get(other))
    }
  }

  if month <= @month { return }
  if not @ledgers.has(month) { @ledgers[month] = Ledger() }
  @ledgers.retain((kept, _) => kept >= month - past_months_kept)
  @month = month
}
