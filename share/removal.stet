// What an engineer reports when a part comes out.
import time
import unicode
import ./fleet { Label }
import ./replay { Condition, Hours, Life }

pub type Note = Text where it.char_count() <= 500, "Keep the note to 500 characters."

// A date field takes "26" for the year 26.
pub type RemovalDate = time.Date where it.year >= 1950, "Enter the year in full, from 1950 on."

// `position` tells apart several of one part on a ship, as in "No. 2 pump".
pub data Removal {
  hours: Hours,
  condition: Condition,
  removed_on: RemovalDate,
  position: Label = "",
  note: Note = "",
}

// This many fit in one request, even with the longest notes.
pub const max_at_once = 300

pub type Removals = List<Removal> where 1 <= it.size <= max_at_once

pub fn Removal.life(self) -> Life {
  claim result.hours == @hours and result.condition == @condition

  Life { hours: @hours, condition: @condition }
}

// The form that positions are compared in, which has no case, spaces or invisible characters.
pub fn position_key(position: Str) -> Text {
  var visible = ""
  for c in position.chars {
    if can_be_seen(c) { visible.push_char(c) }
  }

  unicode.name_key(visible)
}

// The one character of this text that can be seen, if there's just one. It stops at a second, so a
// long text costs no more than a short one.
pub fn only_visible_char(text: Str) -> Char? {
  var found: Char? = none
  for c in text.chars {
    if not can_be_seen(c) { continue }
    if found is not none { return none }
    found = c
  }

  found
}

// U+2800 is the braille cell with no dots.
fn can_be_seen(c: Char) -> Bool {
  not (c.is_space()
    or c == '\u{2800}'
    or unicode.is_default_ignorable(c)
    or unicode.category(c) is :control | :format)
}

pub type Identity = (time.Date, Int, Text)

// Two of a ship's reports on a part are about the same removal if these are equal.
pub fn Removal.identity(self) -> Identity { (@removed_on, @hours, position_key(@position)) }

pub fn Removal.has_position(self) -> Bool { not position_key(@position).is_empty() }

// A ship keeps local time, which can be up to 14 hours ahead of UTC.
pub fn has_begun_somewhere(day: time.Date, now: Moment) -> Bool {
  // The rules and the mutations both call this, so it's said again from the day's start.
  claim if 1 <= time.date(now).year <= 9998 { result == (day.start_of_day() - 14h <= now) }

  day <= time.date(now + 14h)
}
