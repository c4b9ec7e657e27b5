// A variety, as growers describe it. A form shows the message that follows each `where`.
import unicode

pub type Name = Text
  where not unicode.trim(it).is_empty() and it.char_count() <= 60,
    "Enter a name of up to 60 characters."

pub type Description = Text where it.char_count() <= 400, "Keep this to 400 characters."

pub type Celsius = Decimal(1)

pub type BaseTemperature = Celsius where -10.0 <= it <= 30.0, "Enter -10 to 30 °C."

pub type DegreeDays = Int where 1 <= it <= 10_000, "Enter 1 to 10,000 degree-days."

// A variety is ripe once its days' degrees above `base` add up to `warmth`.
pub data Need { base: BaseTemperature, warmth: DegreeDays }

pub data Variety { name: Name, crop: Name, description: Description, need: Need }

// No two varieties share this. Its order is also the order of a catalog.
pub fn Variety.sort_key(self) -> (Text, Text) { (unicode.name_key(@crop), unicode.name_key(@name)) }

pub fn Variety.title(self) -> Text { "{@name} ({@crop})" }

// Lists each crop once, as it's first spelled.
pub fn crops_of(varieties: [Variety]) -> List<Text> {
  var spellings = Map<Text, Text>()
  for it in varieties {
    _ = spellings.get_or_insert(unicode.name_key(it.crop), it.crop)
  }

  spellings.values()
}
