// A study, as it's saved. A form shows the message that follows each `where`.

pub type Title = Text
  where not it.is_blank() and it.char_count() <= 80, "Enter a title of up to 80 characters."

pub type Quantity = Text
  where not it.is_blank() and it.char_count() <= 60, "Say what's measured, in up to 60 characters."

pub type UnitName = Text
  where not it.is_blank() and it.char_count() <= 12, "Enter a unit of up to 12 characters."

pub type Method = Text where it.char_count() <= 1_000, "Keep the method to 1,000 characters."

pub type SpecimenName = Text where not it.is_blank() and it.char_count() <= 40

pub data Details { title: Title, quantity: Quantity, unit: UnitName, method: Method }

pub data Study {
  helper_id: Text,
  details: Details,
  created_at: Moment,
  invitation: Text,
  measurer_ids: List<Text> = [],  // in the order that they joined
  specimens: List<SpecimenName> = [],
}
