// How a market on the Branch line is known: by its size and its number.
import json { Json }

pub const last_number = 9999

pub type Number = Int where 1 <= it <= last_number

pub table MarketSize | title: Str | awnings: Size {
  quiet              | "Quiet"    | 3
  busy               | "Busy"     | 4
  packed             | "Packed"   | 6
}

pub data Numbered { size: MarketSize, number: Number }

Numbered is Json

// This is the market's heading, and what its plan is saved under.
pub fn Numbered.name(self) -> Text { "{@size.title} {@number}" }

// This is what follows `?market=` in its link.
pub fn Numbered.slug(self) -> Text { "{@size.name}-{@number}" }

pub fn from_name(name: Str) -> Numbered? { parse(name, ' ') }

pub fn from_slug(slug: Str) -> Numbered? { parse(slug, '-') }

fn parse(text: Str, separator: u8) -> Numbered? {
  (size, digits) = text.cut(separator)
  Numbered {
    size: try MarketSize.from_name(size.lower_ascii()),
    number: try parse_number(try digits),
  }
}

pub fn parse_number(digits: Str) -> Number? { Number.of(try digits.bytes.parse_digits(10)) }
