// The kinds of value that the command line takes.
import settings
import ./span { Positive }

// A byte, written in decimal or as 0xNN.
pub data Byte { value: u8 }

Byte is Shown {
  fn text(self) -> Text { "0x{@value.hex(2)}" }
}

pub Byte is FromText {
  misfit = "has to be a byte, from 0 to 255 or from 0x00 to 0xff"

  fn read(text: Str) -> Byte? { Byte { value: try parse_byte(text) } }
}

fn parse_byte(text: Str) -> u8? {
  hex_digits = text.strip_prefix("0x") else text.strip_prefix("0X")
  number = if hex_digits is some(digits) { digits.parse_digits(16) } else { text.parse_digits(10) }
  u8.of(try number)
}

expect parse_byte("255") == 255
expect parse_byte("0xE5") == 0xe5
expect parse_byte(each("256", "0x100", "0x", "-1", "")) is none

// A number of bytes, which may have a unit, as in 4K.
pub data ByteCount { value: Positive }

ByteCount is Shown {
  fn text(self) -> Text { "{@value}" }
}

pub ByteCount is FromText {
  misfit = "has to be a size from 1 byte to 64P, such as 512, 4K or 1M"

  fn read(text: Str) -> ByteCount? { ByteCount { value: try parse_byte_count(text) } }
}

fn parse_byte_count(text: Str) -> Positive? {
  Positive.of(try settings.SizeBase.binary.parse_size(text))
}

expect parse_byte_count("512") == 512
expect parse_byte_count("4K") == 4096
expect parse_byte_count(each("0", "-4K", "K")) is none
