// A part of the world that visitors come from, as the editor lists it.
import json { Json }

pub type RegionId = Int

pub type RegionName = Text
  where not it.is_blank() and it.char_count() <= 40, "Enter a name of up to 40 characters."

// A retired region takes no new bookings. It's kept, since campaigns still name it.
pub data Region { key id: RegionId, name: RegionName, is_retired: Bool = false }

// The page may see all of a saved region.
pub Region is Json
