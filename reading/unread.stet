// Finds the words that had no effect on a reading.

import ../phrase { Period, Phrase }
import ./items { Item, Meaning, meaning_at }

// Returns each run of such words. Small connecting words only count inside a run. `used` has the
// periods that stand by themselves and had an effect.
pub fn find(text: Str, items: [Item], phrase: Phrase, used: [Period?]) -> List<Text> {
  var runs = List<(Size, Size)>(), is_in_run = false
  for at, item in items {
    gives_treatment =
      item.meaning is :word(:but_not | :less) and meaning_at(items, at + 1) is :part(_, _)
    if gives_treatment or was_read(item.meaning, phrase, used) {
      if not is_connecting(item.meaning) { is_in_run = false }
    } else if is_in_run {
      runs[runs.size - 1].1 = item.end
    } else {
      runs.push((item.start, item.end))
      is_in_run = true
    }
  }

  runs.map(((start, end)) => copy text[start..end])
}

fn is_connecting(meaning: Meaning) -> Bool {
  meaning is :word(:link | :filler | :dash | :conjunction | :pay(_) | :for_hours)
}

fn was_read(meaning: Meaning, phrase: Phrase, used: [Period?]) -> Bool {
  match meaning {
    :money(_) | :part(_, _) => true
    :percent(_) | :count(_) | :counts | :vague_workload => false
    :workload(workload) => phrase.workload == workload
    :word(:per(period) | :periodic(period)) => used.has(period)
    :word(:package | :on_target) => phrase.is_package
    :word(:fte | :actual) => phrase.quoted_for is not none
    :word(:up_to | :base | :plus_sign | :leading(_) | :marker(_) | :pro_rata | :part_time) => true
    :word(:comma | :open | :close | :stop | :benefits_include | :group_includes) => true
    :word(_) => is_connecting(meaning)
  }
}
