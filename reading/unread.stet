// Finds the words that had no effect on a reading.

import ../phrase { Period, Phrase }
import ./items { Item, Meaning, meaning_at }
import ./periods
import ./spellings { spelling }
import ./takings

// Returns each run of such words. Small connecting words only count inside a run. `used` has the
// periods that stand by themselves and had an effect.
pub fn find(text: Str, items: [Item], phrase: Phrase, used: [Period?]) -> List<Text> {
  var runs = List<(Size, Size)>(), is_in_run = false
  for at, item in items {
    if item.meaning is :part(_, _) and item.skipped is some(run) { runs.push(run) }

    gives_treatment =
      item.meaning is :word(:but_not | :less) and meaning_at(items, at + 1) is :part(_, _)
    if gives_treatment or was_read(item.meaning, phrase, used) {
      if not is_connecting(item.meaning) { is_in_run = false }
    } else if is_in_run {
      runs[runs.size - 1].1 = item.end
    } else {
      runs.push((item.start, item.end))
      is_in_run = true
    }
  }

  runs.map(((start, end)) => copy text[start..end])
}

// Returns where the unknown words start and end between the number and the name in `items`, which
// were joined into `part`.
pub fn inside_part(text: Str, items: [Item], part: Meaning) -> (Size, Size)? {
  :part(kind, worth) = part else return none
  number = try items.find_where(item => item.meaning is :money(_) | :percent(_))
  name = try items.find_where(item => item.meaning is :word(:kind(_)))

  var run: (Size, Size)? = none, at = min(number, name) + 1
  while at < max(number, name) {
    if worth is :variable and end_of_condition(text, items, number, at) is some(last) {
      at = last + 1
      continue
    }

    is_allowances_name = kind is :allowance and at + 1 == name and text[items[at].start - 1] != '.'
    is_preposition = spelling(text, items, at) is "in" | "as"
    if items[at].meaning is :word(:unknown) and not is_allowances_name and not is_preposition {
      run = (run?.0 else items[at].start, items[at].end)
    }

    at += 1
  }

  run
}

// If words that leave the part unpriced begin at `at`, as "quarterly" and "of sales" do, returns
// the position of the last. A sum has taken the "per" of "per night shift" already.
fn end_of_condition(text: Str, items: [Item], number: Size, at: Size) -> Size? {
  match items[number].meaning {
    :money(money) if money.has_other_period and at == number + 1 =>
      at + Int(periods.is_unit(text, items, at + 1))
    :money(_) => periods.read(text, items, at)?.last
    else => takings.read(text, items, at)
  }
}

fn is_connecting(meaning: Meaning) -> Bool {
  meaning is :word(:link | :filler | :dash | :conjunction | :pay(_) | :for_hours)
}

fn was_read(meaning: Meaning, phrase: Phrase, used: [Period?]) -> Bool {
  match meaning {
    :money(_) | :part(_, _) => true
    :percent(_) | :count(_) | :counts | :vague_workload => false
    :workload(workload) => phrase.workload == workload
    :word(:per(period) | :periodic(period)) => used.has(period)
    :word(:package | :on_target) => phrase.is_package
    :word(:fte | :actual) => phrase.quoted_for is not none
    :word(word) if word.gives_side() => true
    :word(:up_to | :base | :pro_rata | :part_time) => true
    :word(:comma | :open | :close | :stop | :benefits_include | :group_includes) => true
    :word(_) => is_connecting(meaning)
  }
}
