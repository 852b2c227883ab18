// The vocabulary of pay phrases.

import ../phrase { Kind, Percent, Period, Sum, Treatment }

pub type Scale = Int where it is 1 | 1_000 | 1_000_000 | 1_000_000_000

// The value of "$80k" is 80, and its scale is 1,000.
pub data Number { value: Sum, scale: Scale = 1, has_dollar_sign: Bool = false }

// "Salary", "wage" and "pay" can stand for base pay, unlike "rate" and the other names.
// "Remuneration" can stand for the package.
pub type PayName = salary | pay | remuneration | other

pub type Word =
  | number(Number)
  | percent(Percent)
  // A dollar amount that's written wrongly, or is too large.
  | bad_number
  | dollar_sign
  // "per hour"
  | per(Period)
  // "hourly"
  | periodic(Period)
  // "per", with no period that's known after it.
  | per_other
  | up_to
  // A kind of contract, which says nothing about pay.
  | maximum_term
  // This means "up to" only just before a number, unlike in "under the award".
  | under
  | from
  | or_more
  | between
  | to
  | dash
  | kind(Kind)
  | plus_sign
  // A treatment for the parts after it, such as "including".
  | leading(Treatment)
  // A treatment for the parts on either side, such as "incl".
  | marker(Treatment)
  | no
  // These two only give a treatment to a part that comes straight after them.
  | but_not
  | less
  // These two only give a treatment when they're about a part.
  | of_which
  | built_in
  // No spelling gives this. It's put before what the benefits are said to include.
  | benefits_include
  // Nor this. It takes the place of "including" after a group of extras, beside the figure.
  | group_includes
  | package
  // "OTE", a package that includes commission.
  | on_target
  | base
  | pro_rata
  | fte
  | part_time
  // As in "$54k for 3 days a week".
  | for_hours
  | actual
  | hours_per(Period)
  | days_per(Period)
  // Where the work is done. Days that are spent there aren't the job's whole week.
  | place
  // A name for pay, such as "salary".
  | pay(PayName)
  // Money that isn't pay, such as a budget.
  | business
  // These two make a figure something other than Australian dollars before tax.
  | currency
  | after_tax
  | conjunction
  | comma
  | open
  | close
  | stop
  // A small word that can't end a sentence, such as "of".
  | link
  | filler
  | unknown

pub fn Word.has_dollar_sign(self) -> Bool { self is :number(number) and number.has_dollar_sign }

// It puts a part inside the figure or on top of it, as "+", "including" and "excl." do.
pub fn Word.gives_side(self) -> Bool { self is :plus_sign | :leading(_) | :marker(_) }

pub fn Word.says_included(self) -> Bool { self is :leading(:included) | :marker(:included) }

// As "rate", "base", "package" and "OTE" do.
pub fn Word.names_pay(self) -> Bool { self is :pay(_) | :base | :package | :on_target }

// It means nothing by itself, as with "of" and "gross".
pub fn Word.is_small(self) -> Bool { self is :link | :filler }

// Spellings are separated by "|". A space stands for any number of spaces and hyphens, so "pro
// rata" also covers "pro-rata" and "prorata". The longest spelling that fits is the one that's
// used.
const vocabulary: List<(Word, Text)> = [
  (:dollar_sign, "$|a$|au$|au $|aud|aud $|$aud|$a|dollars"),
  (:per(:hour), "p h|p.h|p hr|p.hr|per h"),
  (:per(:day), "p d|p.d|per diem"),
  (:per(:week), "p w|p.w"),
  (:per(:fortnight), "p f|p.f"),
  (:per(:month), "pcm|per calendar month"),
  (:per(:year), "p a|p.a|p. a"),
  (:periodic(:hour), "hourly"),
  (:periodic(:day), "daily|day rate"),
  (:periodic(:week), "weekly"),
  (:periodic(:fortnight), "fortnightly|bi weekly"),
  (:periodic(:month), "monthly"),
  (:periodic(:year), "annual|annually|annualised|yearly"),
  (:per_other, "per|/"),
  (:up_to, "up to|up until|max|maximum|at most|as much as|as high as|capped at|≤|<="),
  (:up_to, "no more than|not more than|not exceeding|not to exceed|less than|or less|or under"),
  (:up_to, "no higher than|no greater than|not exceed|cannot exceed|or below|or lower"),
  (:maximum_term, "max term|max. term|maximum term"),
  (:under, "under|below|lower than|<"),
  (:from, "from|starting|starts|min|minimum|at least|over|above|upwards of|in excess of|>|≥|>="),
  (:from, "more than|higher than|greater than|no less than|not less than|no lower than"),
  (:or_more, "or more|or higher|and above|or above|and up|upwards"),
  (:between, "between"),
  (:to, "to|through to|rising to|and up to"),
  (:dash, "-"),
  (:kind(:superannuation), "super|superannuation|sg|sgc|super guarantee|superannuation guarantee"),
  (:kind(:superannuation), "super contribution|super contributions|superannuation contribution"),
  (:kind(:superannuation), "superannuation contributions|employer super|employer superannuation"),
  (:kind(:superannuation), "sup|employer sup|sup guarantee|sup. guarantee|sup contribution"),
  (:kind(:superannuation), "sup. contribution|sup contributions|sup. contributions"),
  (:kind(:loading), "loading|loadings|casual loading|casual loadings"),
  (:kind(:leave_loading), "leave loading|annual leave loading|holiday loading"),
  (:kind(:shift_loading), "shift loading|shift loadings|night loading|evening loading"),
  (:kind(:shift_loading), "afternoon loading"),
  (:kind(:bonus), "bonus|bonuses|performance bonus|sti|incentive|incentives"),
  (:kind(:commission), "commission|commissions|comms"),
  (:kind(:car), "car|vehicle|company car|company vehicle|car allowance|vehicle allowance"),
  (:kind(:car), "take home car|take home vehicle"),
  (:kind(:allowance), "allowance|allowances"),
  (:kind(:other), "benefits|perks|penalties|penalty rates|overtime|tips|gst|equity|shares|lti"),
  (:kind(:other), "salary packaging|packaging|salary sacrifice|accommodation|car park|car parking"),
  (:kind(:other), "sign on bonus|signing bonus|referral bonus|retention bonus|welcome bonus"),
  (:kind(:other), "sign up bonus|joining bonus|completion bonus"),
  (:kind(:other), "one off bonus|once off bonus|one time bonus"),
  (:kind(:other), "relocation|relocation allowance|relocation bonus"),
  (:plus_sign, "+|plus"),
  (:leading(:added), "excluding|excludes|exclude|exclusive of|in addition to|without|as well as"),
  (:leading(:included), "including|includes|include|inclusive of|comprising|made up of"),
  (
    :marker(:added),
    "ex|exc|excl|excl.|excluded|exclusive|on top|on top of|paid on top|extra|additional",
  ),
  (:marker(:added), "in addition|non inclusive"),
  (:marker(:included), "inc|inc.|incl|incl.|included|inclusive|all inclusive"),
  (:no, "no"),
  (:but_not, "not|but not|except|isn' t|aren' t"),
  (:less, "less|minus"),
  (:of_which, "of which"),
  (:built_in, "built in|built into|factored in|factored into"),
  (:built_in, "rolled in|rolled into|baked in|baked into"),
  (:package, "package|packages|pkg|total|total fixed|trp|tec|tfr|total employment cost"),
  (:on_target, "ote|on target earnings"),
  (:base, "base"),
  (:pro_rata, "pro rata|pro rated|pro rata' d|full time equivalent"),
  (:fte, "fte|eft"),
  (:part_time, "part time|p/t"),
  (:for_hours, "for"),
  (:actual, "actual"),
  (:hours_per(:week), "hpw|hour week|hr week|-hour week|-hr week"),
  (:days_per(:week), "dpw|day week|-day week"),
  (:place, "home|wfh|office|on site|remote|remotely|hybrid"),
  (:pay(:salary), "salary|salaries|wage|wages"),
  (:pay(:pay), "pay"),
  (:pay(:remuneration), "remuneration"),
  (:pay(:other), "pays|paying|rate|rates|earn"),
  (:business, "budget|budgets|turnover|revenue|portfolio|funding"),
  (:currency, "£|€|¥|₹|us $|nz $|s$|sg$|hk$|c$|ca$|usd|nzd|gbp|eur|sgd|cad|hkd|inr"),
  (:after_tax, "net|nett|after tax|take home|in hand"),
  (:conjunction, "and|&|with"),
  (:comma, ",|="),
  (:open, "(|["),
  (:close, ")|]"),
  (:stop, ";|!|?|•|·"),
  (:link, "of|at|@|:|a|an|the|is|are|approx|approximately|circa|around|about|~|worth"),
  (:link, "equivalent to|equal to|equates to|equating to|amounts to|comes to"),
  (:filler, `gross|before tax|range|negotiable|neg|doe|depending on experience|full time|*|"|'`),
  // These only look like pay words.
  (:unknown, "up to date|up to you|up to speed|.net|ph.d|annual leave|own car|own vehicle"),
  (:unknown, "super friendly|super fun|super busy|super supportive|super flexible|super exciting"),
  (:unknown, "loading dock|loading bay|loading trucks|loading containers|truck loading"),
  (:unknown, "container loading|loading and unloading|loading & unloading|loading / unloading"),
  (:unknown, "loading + unloading|unloading and loading|unloading & loading|unloading / loading"),
  (:unknown, "net zero|safety net|dot net|take home ute|take home van"),
  (:unknown, "paid weekly|paid fortnightly|paid monthly"),
]

// Each of these is a period after "per", "a" and so on, and the short ones are after a slash.
const period_names: List<(Period, Text, Text)> = [
  (:hour, "hour|hr", "h"),
  (:day, "day", "d"),
  (:week, "week|wk", "w"),
  (:fortnight, "fortnight|fn", "f"),
  (:month, "month|mth", "m|mo"),
  (:year, "year|yr|annum", "a|y"),
]

// A loading for one of these is only paid now and then.
const occasional_days = "weekend|saturday|sunday|public holiday"

data Spelling { text: Text, word: Word }

fn all_spellings() -> List<Spelling> {
  var all = List<Spelling>()
  for (word, texts) in vocabulary { add_spellings(edit all, word, texts) }
  for i, text in "one two three four five six seven eight nine ten".words().list() {
    all.push(Spelling { text, word: :number(Number { value: Sum(i + 1) }) })
  }

  for (period, names, short_names) in period_names {
    for name in names.split('|') {
      add_spellings(edit all, :per(period), "per {name}|a {name}|an {name}|each {name}")
    }

    for name in "{names}|{short_names}".split('|') {
      add_spellings(edit all, :per(period), "/ {name}|p/{name}|/ per {name}")
    }
  }

  for day in occasional_days.split('|') {
    for name in ["loading", "shift loading"] {
      add_spellings(edit all, :kind(:other), "{day} {name}|{name} on {day}s|{name} for {day}s")
    }
  }

  // "hours" and "days" can be followed by any way of saying "per week" or "per fortnight".
  for each in copy all {
    :per(period) = each.word else continue
    if period is not (:week | :fortnight) { continue }
    per = each.text
    add_spellings(edit all, :hours_per(period), "hours {per}|hrs {per}|hr {per}|h {per}")
    add_spellings(edit all, :days_per(period), "days {per}|day {per}")
  }

  // These come last, since "1 day every fortnight" is seldom the job's whole week.
  for (period, names, _) in period_names {
    for name in names.split('|') { add_spellings(edit all, :per(period), "every {name}") }
  }

  all
}

fn add_spellings(edit all: List<Spelling>, word: Word, texts: Str) {
  for text in texts.split('|') { all.push(Spelling { text, word }) }
}

const by_first_byte: List<List<Spelling>> = index(all_spellings())

fn index(spellings: [Spelling]) -> List<List<Spelling>> {
  List.filled_by(256, byte => spellings.filter(each => each.text[0] == byte))
}

// Returns the longest known word that begins at `start` in lower-case text, and where it ends.
pub fn find(text: [u8], start: Size) -> (Word, Size)? {
  var best: (Word, Size)? = none
  for spelling in by_first_byte[try text.get(start)] {
    end = end_of(spelling.text, text, start) else continue
    if best is some((_, longest)) and longest >= end { continue }
    best = (spelling.word, end)
  }

  best
}

pub const gap = ascii_set(" \t\r\n-")

// Returns where the spelling ends, if it begins at `start`.
pub fn end_of(spelling: [u8], text: [u8], start: Size) -> Size? {
  var at = start
  for byte in spelling {
    if byte == ' ' {
      at = text.skip(at, gap)
    } else if text.get(at) == byte {
      at += 1
    } else {
      return none
    }
  }

  is_inside_word = text[at - 1].is_letter() and text.get(at) is some(next) and next.is_letter()
  if is_inside_word { none } else { at }
}
