// What people may type about the fleet. A form shows the message that follows each `where`.
import ./replay { Interval }
import ./titles { part_title }

pub type Name = Text
  where not it.is_blank() and it.char_count() <= 80, "Enter a name of up to 80 characters."

pub type Label = Text where it.char_count() <= 80, "Keep this to 80 characters."
pub type ShipIds = List<Text> where not it.is_empty(), "Tick the ships that carry this part."

pub data PartDetails {
  name: Name,
  equipment: Label,
  part_number: Label,
  makers_interval: Interval?,
  ship_ids: ShipIds,
}

pub fn PartDetails.title(self) -> Text { part_title(@name, @equipment) }
