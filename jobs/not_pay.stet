// Finds the sums that are neither pay nor a part, such as a referral fee or a business's budget.

import ../phrase { Figure }
import ../reading/items { Item, Meaning, Money, meaning_at }
import ../reading/quantities
import ../reading/spellings { is_hyphen, is_one_of, spelling, starts_line }
import ../reading/tokens { Token }
import ../topics
import ./millions

// A sum's words run from `start` to `end`. A word that only joins them to the pay is at `lead`.
// With `hides_pay`, the sentence has no figure until they're left out.
pub data Span { lead: Size, start: Size, end: Size, hides_pay: Bool = false }

const holdings = "balance balances portfolio portfolios turnover turnovers revenue revenues"

// These may come between a name and its sum, as in "a portfolio valued at $5m".
const measures =
  "exceed exceeds exceeding totalling totaling total valued value size target targets averaging"

const rewards = "fee fees bonus bonuses reward rewards payment payments incentive incentives "
  + "program programme scheme earn earns pay pays paying get receive"

// With one of these, the name is part of a job's title, as in "Head of Revenue".
const titles = "head director manager analyst accountant officer coordinator specialist lead role"

// "Refer" is about a person if one of these follows, unlike in "refer to the award".
const people = "a an - your us them someone somebody friends mates colleagues candidates and &"

fn may_be_cue(word: Str) -> Bool {
  word.first_bytes(5).equals_no_case_ascii("refer")
    or holdings.words().any(each => each.equals_no_case_ascii(word))
}

// Returns the spans in order, and none overlap. `earlier` is the figure before the sentence.
pub fn find(text: Str, sentence: [Token], earlier: Figure?) -> List<Span> {
  var spans = List<Span>(), done = 0, follows_pay = false
  has_millions = millions.may_be_in(text, sentence)
  if not has_millions and not sentence.any(token => may_be_cue(text[token.start..token.end])) {
    return spans
  }

  all = quantities.gather(sentence) catch _ { return spans }
  figures = if has_millions { starts_of_figures(text, sentence, all, earlier) } else { Set<Size>() }
  for at, item in all {
    if at >= done and millions.part_from_salary(sentence, all, at) is some((lead, start)) {
      last = with_clause(text, all, (at, at)).1
      spans.push(Span { lead, start, end: all[last].end, hides_pay: true })
      (done, follows_pay) = (last + 1, true)
    }

    if item.meaning is not :money(_) { continue }
    items = all[done..]
    sum = at - done
    cue = find_cue(text, items, sum)
    if cue is none and not millions.is_not_pay(text, all, at, figures.has(item.start)) {
      (done, follows_pay) = (at + 1, true)
      continue
    }

    own = extent(text, items, sum, cue)
    (start, end) = with_clause(text, all, (done + own.0, done + own.1))
    first = max(start, done)
    last = if cue is none { end_of_contents(text, all, first, end, follows_pay) } else { end }

    // The plus sign would make a floor of the pay in "$90k + $500 referral bonus".
    has_lead = first > done
      and all[first - 1].meaning is :word(:plus_sign | :conjunction)
      and meaning_at(all, last + 1) is not :word(:conjunction)
    lead = all[first - Int(has_lead)].start
    spans.push(Span { lead, start: all[first].start, end: all[last].end })
    done = last + 1
  }

  spans
}

// A sum counts as one if other words part it from an extra's name, as in "bonus on sales of $2m".
fn starts_of_figures(text: Str, sentence: [Token], all: [Item], earlier: Figure?) -> Set<Size> {
  items = topics.group_after(text, sentence, earlier) catch _ { panic("its numbers were gathered") }

  Set.of(items.filter_map(item => match item.meaning {
    :money(_) => some(item.start)
    :part(_, :sum(_, _)) => {
      (_, end) = try item.skipped
      sum = try all[all.partition_point(each => each.start < end)..].first_where(
        each => each.meaning is :money(_)
      )
      if sum.start < item.end { some(sum.start) } else { none }
    }
    else => none
  }))
}

// Returns the position of the word that says that the sum isn't pay.
fn find_cue(text: Str, items: [Item], sum: Size) -> Size? {
  if is_plainly_pay(text, items, sum) { return none }
  cue_before(text, items, sum) else cue_after(text, items, sum)
}

// As in "Revenue: $90k + super" and "Refer a friend, salary $90k".
fn is_plainly_pay(text: Str, items: [Item], sum: Size) -> Bool {
  before = items[..sum].find_last_where(item => not joins_label(item.meaning)) else -1
  is_named = [before, sum + 1].any(at => {
    meaning_at(items, at).names_salary() and spelling(text, items, at) != "total"
  })

  has_super = meaning_at(items, sum + 1).gives_side()
    and items[sum + 2..].first_where(item => item.meaning is not :percent(_))?.meaning
      is some(:word(:kind(:superannuation | :loading)))
  is_named or has_super or items[sum].meaning is :money(Money { period: some(:hour), .. })
}

// These may stand between a label and its sum, as in "Turnover - $5m" and "a portfolio of $5m".
fn joins_label(meaning: Meaning) -> Bool { meaning.is_small() or meaning is :word(:dash | :open) }

fn names_holding(text: Str, items: [Item], at: Size) -> Bool {
  is_one_of(text, items, at, holdings)
    and not [at - 1, at - 2].any(each => spelling(text, items, each) == "life")
    and not is_in_title(text, items, at)
}

fn names_referral(text: Str, items: [Item], at: Size) -> Bool {
  spelling(text, items, at).starts_with("referral") and not is_in_title(text, items, at)
}

fn is_in_title(text: Str, items: [Item], at: Size) -> Bool {
  is_one_of(text, items, at + 1, titles)
    or (spelling(text, items, at - 1) is "of" | "," | "-"
      and is_one_of(text, items, at - 2, titles))
}

// Finds the word in "balances over $500,000", "referral fee: $500" or "Refer a friend and earn
// $500".
fn cue_before(text: Str, items: [Item], sum: Size) -> Size? {
  var has_reward = false, is_beside = true

  // A few other words may come between them in "revenue last year of $20m".
  reach = if spelling(text, items, sum - 1) is "of" | "worth" { sum - 4 } else { sum }
  for at in reverse 0..sum {
    if starts_line(text, items, at + 1) and not joins_label(items[at].meaning) { break }
    if spelling(text, items, at) is "refer" | "referring"
        and is_one_of(text, items, at + 1, people) {
      return at
    }

    if not is_beside { continue }
    if names_referral(text, items, at) or (names_holding(text, items, at) and not has_reward) {
      return at
    }

    has_reward = has_reward or is_one_of(text, items, at, rewards)
    is_beside = joins_label(items[at].meaning)
      or is_one_of(text, items, at, rewards)
      or is_one_of(text, items, at, measures)
      or (at >= reach and items[at].meaning is :word(:unknown))
  }

  none
}

// Finds the word in "$2m in annual revenue", "$500 referral fee" or "$500 for each friend you
// refer".
fn cue_after(text: Str, items: [Item], sum: Size) -> Size? {
  var has_condition = items[sum].meaning is :money(Money { has_other_period: true, .. })

  // More than a few words would be another clause.
  for at in sum + 1..min(sum + 10, items.size) {
    if starts_line(text, items, at) { break }
    word = spelling(text, items, at)
    is_near = at <= sum + 3
    if is_near and not has_condition and names_holding(text, items, at) { return at }
    if (is_near or has_condition) and names_referral(text, items, at) { return at }
    if word is "refer" | "refers" | "referring" | "referred"
        and spelling(text, items, at + 1) != "to"
        and (has_condition or at == sum + 1 and word == "refer") {
      return at
    }

    // The sum is for the work in "$90k managing portfolios" and "$90k with a portfolio".
    has_condition =
      has_condition or word is "for" | "per" | "to" | "when" | "if" | "by" | "each" | "every"
    describes = match items[at].meaning {
      :word(:unknown) => not word.ends_with("ing")
      :word(:kind(_) | :periodic(_) | :for_hours | :to | :per_other) => true
      :word(:link) => has_condition or word == "of"
      else => false
    }

    if not describes { break }
  }

  none
}

// Returns the first and last of the sum's words. They take in the plain words on each side, unless
// those run into another number. A sum that's only too large has no cue.
fn extent(text: Str, items: [Item], sum: Size, cue: Size?) -> (Size, Size) {
  is_holding = cue is some(at) and names_holding(text, items, at)
  is_referral = cue is not none and not is_holding
  var first = min(sum, cue else sum), last = max(sum, cue else sum)
  if is_holding and meaning_at(items, first - 1) is :word(:kind(:superannuation)) { first -= 1 }

  is_bracketed =
    meaning_at(items, sum - 1) is :word(:open) and meaning_at(items, sum + 1) is :word(:close)
  if is_bracketed { last = sum + 1 }

  // As in "an $80bn super fund".
  is_fund = meaning_at(items, sum + 1) is :word(:kind(:superannuation))
    and meaning_at(items, sum + 2) is :word(:unknown)
  if is_fund and cue is none { last = sum + 1 }

  // The words before a bracket or a dash are the sum's label.
  own = sum - Int(is_bracketed or meaning_at(items, sum - 1) is :word(:dash))
  first = min(first, own)

  var start = first, end = last
  while not starts_line(text, items, start) and is_plain(items, start - 1, is_referral) {
    start -= 1
  }

  while is_plain(items, end + 1, is_referral) and not starts_line(text, items, end + 1) { end += 1 }
  if meaning_at(items, end + 1) is :word(_) { last = end }

  match meaning_at(items, start - 1) {
    before if is_share(before) and not is_referral and (cue else sum) <= sum => (own, last)
    :word(_) => (start, last)
    else => (first, last)
  }
}

// The commission has to keep its "on revenue" in "2% commission on revenue over $1m".
fn is_share(meaning: Meaning) -> Bool {
  meaning is :percent(_) | :word(:kind(:commission | :bonus))
}

// A bonus or the like may be the referral's own name.
fn is_plain(items: [Item], at: Int, is_referral: Bool) -> Bool {
  match meaning_at(items, at) {
    :word(:unknown | :link | :filler | :for_hours | :to | :pay(_) | :periodic(_)) => true
    :word(:business | :per_other | :place | :under) => true
    :word(:dash) => is_hyphen(items, at)
    :word(:kind(:bonus | :commission | :other)) => is_referral
    else => false
  }
}

// Takes in the sum's own bounds, names and currency, as in "maximum total value US$5m". Left
// behind, they'd be read as the pay's. They stay if the clause goes on to something else.
fn with_clause(text: Str, items: [Item], own: (Size, Size)) -> (Size, Size) {
  var (start, end) = own
  while may_describe_sum(text, items, end + 1) and not starts_line(text, items, end + 1) {
    end += 1
  }

  if items[end + 1..].first_items(3).map(item => item.meaning)
      is [:word(:open), :word(:up_to | :currency | :after_tax), :word(:close)] {
    end += 3
  }

  if not ends_clause(text, items, end + 1, end + 1) { return own }
  while may_describe_sum(text, items, start - 1) and not starts_line(text, items, start) {
    start -= 1
  }

  if ends_clause(text, items, start - 1, start) { return (start, end) }
  if is_share(meaning_at(items, start - 1)) { return (own.0, end) }

  // The first words may still be the figure's, as in "$90k max managing US$5m".
  unknown = items[start..own.0].find_where(item => item.meaning is :word(:unknown))
  (start + (unknown else own.0 - start), end)
}

fn may_describe_sum(text: Str, items: [Item], at: Int) -> Bool {
  match meaning_at(items, at) {
    :word(:up_to) =>
      meaning_at(items, at + 1) is not :word(:pay(_)) or starts_line(text, items, at + 1)
    :word(:from | :or_more | :package | :base | :on_target | :currency | :after_tax | :per(_)) =>
      true
    // As in "$5m - $20m+".
    :word(:plus_sign) =>
      meaning_at(items, at - 1) is :money(_) and items[at - 1].end == items[at].start
    else => is_plain(items, at, false)
  }
}

// Says whether there's a separator at `at`, or a line starts at `line`.
fn ends_clause(text: Str, items: [Item], at: Int, line: Size) -> Bool {
  meaning = meaning_at(items, at)
  meaning is :word(:stop | :comma | :open | :close | :dash | :conjunction)
    or meaning.gives_side()
    or starts_line(text, items, line)
}

// What a business's sum includes isn't in the pay, as in "a payroll of $5m including tax and
// super". Returns where that list ends, or else `last`.
fn end_of_contents(text: Str, items: [Item], first: Size, last: Size, follows_pay: Bool) -> Size {
  has_comma = meaning_at(items, last + 1) is :word(:comma)
  is_bracketed = meaning_at(items, last + 1) is :word(:open)
  if not meaning_at(items, last + 1 + Int(has_comma or is_bracketed)).says_included() {
    return last
  }

  // A figure before the sum keeps the list, unless that's inside the sum's own clause.
  is_in_own_clause = meaning_at(items, first - 1) is :word(:comma | :open)
    and items[last].meaning is not :word(:close)
    and not has_comma
  if follows_pay and not is_in_own_clause { return last }

  for at in last + 1..items.size {
    if starts_line(text, items, at) { return at - 1 }
    match items[at].meaning {
      :money(_) => return last
      :word(:close) => return at - Int(not is_bracketed)
      else => {}
    }
  }

  items.size - 1
}
