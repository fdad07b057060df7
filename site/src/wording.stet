// How figures and cases are put into words, so that every screen says them alike.
import locale
import ../../share/replay { Condition, Interval, Verdict }
import ../../share/service { Reading }
import ../../share/titles { entry_title }
import ../../src/entries { ListedEntry }

pub fn hours_text(hours: Int) -> Text { "{locale.number(hours)} h" }

pub fn margin_text(hours_run: Int, interval: Interval) -> Text {
  "{hours_text((interval - hours_run).abs())} {if hours_run > interval { "over" } else { "left" }}"
}

pub table condition_label(condition: Condition) -> Str {
  :failed => "Failed"
  :sound  => "Still sound"
}

pub fn entry_name(listed: ListedEntry) -> Text {
  entry_title(listed.part, listed.equipment, listed.entry.service.position)
}

pub fn reading_text(reading: Reading) -> Text {
  "{locale.number(reading.meter)} on {locale.date(reading.day)}"
}

pub table verdict_label(verdict: Verdict) -> Str {
  :prevented     => "Breakdown prevented"
  :not_prevented => "Would still have failed"
  :reached       => "Reached the interval sound"
  :unknown       => "Unknown"
}
