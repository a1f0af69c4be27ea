// What a campaign is called, and what visitors see of it.
import json { Json }

pub type CampaignName = Text
  where not it.is_blank() and it.char_count() <= 60, "Enter a name of up to 60 characters."

pub type Headline = Text
  where not it.is_blank() and it.char_count() <= 90, "Enter a headline of up to 90 characters."

// White text can be read on each of these.
pub table Color | fill: Literal {
  indigo        | "#4f46e5"
  blue          | "#0369a1"
  teal          | "#0f766e"
  green         | "#4d7c0f"
  amber         | "#b45309"
  rose          | "#be123c"
  plum          | "#a21caf"
  slate         | "#475569"
}

pub data Banner { name: CampaignName, headline: Headline, color: Color = :indigo }

// A marketer chooses all of a banner, and everyone on staff may see it.
pub Banner is Json
