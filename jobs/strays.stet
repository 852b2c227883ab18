// Tells a sum that's only in a figure's sentence, as in "$90k + $500 gym pass", from another
// figure. Taking it for one would give the job a range that the advertiser never offered.

import ../pricing/gaps
import ../pricing/terms { Terms }
import ../reading/items { Item, Money, meaning_at }
import ../reading/spellings { spelling }
import ../topics { stands_alone, suits_its_period }
import ./figure_sums { money_at }
import ./penalties

// Says which of the sums at these positions are strays. They never all are.
pub fn find(text: Str, items: [Item], sums: [Size], terms: Terms) -> List<Bool> {
  found = List.filled_by(sums.size, i => is_stray(text, items, sums, i, terms))
  if found.has(false) { found } else { List.filled(sums.size, false) }
}

fn is_stray(text: Str, items: [Item], sums: [Size], i: Size, terms: Terms) -> Bool {
  at = sums[i]
  before = items[..at].find_last_where(item => not item.meaning.is_small()) else -1
  is_named = [before, at + 1].any(each => meaning_at(items, each).names_pay())

  is_penalty = match penalties.read(text, items, at) {
    :yes => true
    :if_higher => i > 0 and is_higher_rate(money_at(items, sums[i - 1]), money_at(items, at))
    :no => false
  }

  if is_named or is_penalty { return false }
  if i > 0 and meaning_at(items, before) is :word(:plus_sign) { return true }

  money = money_at(items, at)
  if meaning_at(items, before) is :word(:open)
      or spelling(text, items, before) == "="
      or stands_alone(items, at)
      or suits_its_period(money, terms) {
    return false
  }

  size = money.figure.highest()
  is_like_neighbour = [i - 1, i + 1].filter_map(each => sums.get(each)).any(other => {
    other_size = money_at(items, other).figure.highest()
    min(size, other_size) * 3 >= max(size, other_size)
  })

  if is_like_neighbour { return false }
  if gaps.period_by_size(size, terms) is some(:year) { return size >= 1_000_000 }
  meaning_at(items, at + 1) is :word(:unknown | :for_hours)
    or spelling(text, items, at - 1) == "worth"
}

fn is_higher_rate(earlier: Money, later: Money) -> Bool {
  [earlier, later].all(each => each.period is some(:hour))
    and earlier.figure.highest() < later.figure.highest()
}
