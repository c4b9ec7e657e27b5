// A variety, as growers describe it. A form shows the message that follows each `where`.
import unicode

// Saved names have to fit this, so one that shows nothing is only refused as it's saved.
pub type Name = Text
  where not unicode.trim(it).is_empty() and it.char_count() <= 60,
    "Enter a name of up to 60 characters."

const braille_blank = '\u{2800}'

// `unicode.category` would add its table to the page.
fn is_control(c: Char) -> Bool { c is '\0'..='\u{1f}' | '\u{7f}'..='\u{9f}' }

// Names that look the same have the same look, which is empty for one that shows nothing. Capitals
// and characters that show nothing don't count, and a run of white space is one space.
pub fn look_of(name: Str) -> Text {
  var shown = ""
  for c in name.chars {
    if c.is_space() or c == braille_blank {
      shown.push(' ')
    } else if not unicode.is_default_ignorable(c) and not is_control(c) {
      shown.push_char(c)
    }
  }

  unicode.name_key(unicode.words(shown).join(" "))
}

pub type Description = Text where it.char_count() <= 400, "Keep this to 400 characters."

pub type Celsius = Decimal(1)

pub type BaseTemperature = Celsius where -10.0 <= it <= 30.0, "Enter -10 to 30 °C."

pub type DegreeDays = Int where 1 <= it <= 10_000, "Enter 1 to 10,000 degree-days."

// A variety is ripe once its days' degrees above `base` add up to `warmth`.
pub data Need { base: BaseTemperature, warmth: DegreeDays }

// How long seedlings grow indoors before they're planted out.
pub type Weeks = Int where 1 <= it <= 12, "Enter 1 to 12 whole weeks, or leave this blank."

pub const indoor_temperature: Celsius = 20.0

// These two are in tenths of a degree-day.
pub fn daily_indoor_warmth(base: BaseTemperature) -> Int {
  max(0, indoor_temperature.units - base.units)
}

pub fn indoor_warmth(base: BaseTemperature, weeks: Weeks) -> Int {
  7 * weeks * daily_indoor_warmth(base)
}

pub fn Need.is_met_indoors(self, weeks_indoors: Weeks?) -> Bool {
  weeks_indoors is some(weeks) and indoor_warmth(@base, weeks) >= @warmth * 10
}

pub data Variety {
  name: Name,
  crop: Name,
  description: Description,
  need: Need,
  weeks_indoors: Weeks? = none,
}
  where not need.is_met_indoors(weeks_indoors),
    "It would be ripe in its pot. Give it fewer weeks indoors, or check its needed warmth."

// The order of a catalog.
pub fn Variety.sort_key(self) -> (Text, Text) { (unicode.name_key(@crop), unicode.name_key(@name)) }

// No variety can be given another's.
pub fn Variety.look(self) -> (Text, Text) { (look_of(@crop), look_of(@name)) }

pub fn Variety.title(self) -> Text { "{@name} ({@crop})" }

// Compares titles as `look` compares varieties, for a plan, which has saved only the title. That
// can't be split again, since a name or a crop may have brackets of its own. So the spaces at a
// crop's ends, which `look_of` would drop from it alone, are dropped from inside the brackets.
pub fn look_of_title(title: Str) -> Text { look_of(title).replace("( ", "(").replace(" )", ")") }

// Each crop as it's first spelled, by its look.
pub fn crops_of(varieties: [Variety]) -> Map<Text, Text> {
  var spellings = Map<Text, Text>()
  for it in varieties { _ = spellings.get_or_insert(look_of(it.crop), it.crop) }

  spellings
}
