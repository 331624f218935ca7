// What she can correct in a survey, and how what she types is read.
import unicode
import ./block { Slot, StringId }
import ./panels { Panel, Watts, largest_pallet, most_watts }

const longest_name = 40

pub type PalletCount = Int where 0 <= it <= largest_pallet
pub type SiteName = Text where 1 <= it.char_count() <= longest_name

// A slot stands for the original that was found in it.
pub type Correction =
  | mark(Slot, is_broken: Bool)
  | rate(Slot, Watts)
  | rate_string(StringId, Watts)
  | load(Map<Slot, Panel>)
  | count_pallet(PalletCount)
  | rate_pallet(Watts)
  | name(SiteName)

// What becomes of the survey's record of one original.
pub fn Correction.applied_to(self, slot: Slot, found: Panel) -> Panel {
  // Marking a panel never costs it its rating, and rating one never hides its damage.
  claim if self is :mark(_, _) { result.watts == found.watts }
  claim if self is :rate(_, _) | :rate_string(_, _) { result.is_broken == found.is_broken }

  // A file gives a panel just what it lists, and leaves the others alone.
  claim if self is :load(listed) {
    if listed.has(slot) { listed.get(slot) == result } else { result == found }
  }

  match self {
    :mark(marked, is_broken) if marked == slot => Panel { ..found, is_broken }
    :rate(rated, watts) if rated == slot => Panel { ..found, watts }
    :rate_string(string, watts) if string == block.string_of(slot) => Panel { ..found, watts }
    :load(listed) => listed.get(slot) else found
    else => found
  }
}

pub const rating_rule = "A rating is in whole watts, from 1 to {most_watts}."
pub const count_rule = "The count is a whole number, from 0 to {largest_pallet}."
pub const name_rule = "A name has 1 to {longest_name} characters."

pub fn read_number(typed: Str) -> Int? { unicode.trim(typed).bytes.parse_digits(10) }

pub fn read_watts(typed: Str) -> Watts? { Watts.of(try read_number(typed)) }

pub fn panel_rating(slot: Slot, typed: Str) -> Correction? { :rate(slot, try read_watts(typed)) }

pub fn string_rating(string: StringId, typed: Str) -> Correction? {
  :rate_string(string, try read_watts(typed))
}

pub fn pallet_rating(typed: Str) -> Correction? { :rate_pallet(try read_watts(typed)) }

pub fn pallet_count(typed: Str) -> Correction? {
  :count_pallet(try PalletCount.of(try read_number(typed)))
}

pub fn site_name(typed: Str) -> Correction? { :name(try SiteName.of(unicode.trim(typed))) }

expect read_watts("1") == 1 and read_watts(" 999 ") == 999
expect read_watts(each("0", "1000", "296.5", "abc", "", "-5", "1e2", "9".repeat(30))) is none
expect pallet_count("0") == :count_pallet(0) and pallet_count("96") == :count_pallet(96)
expect pallet_count(each("97", "-1", "7.5", "")) is none
expect site_name(" East field ") == :name("East field") and site_name("é".repeat(40)) is not none
expect site_name(each("", "  ", "a".repeat(41))) is none
