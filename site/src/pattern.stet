// A pattern, and the code that stands for it in a link or in the album.
//
// Links outlive this program, so what a code means must never change. It's base64, and then eight
// hex digits of that text's CRC-32, which any one changed character spoils. The base64 holds a byte
// each for the format, the side, the look and the colors, two for each bite, and then the packed
// stacks.
import codec
import crc
import ./outline { Bite, Corner, Height, Outline, Side }
import ./packing { pack, unpack }
import ./paint { Look }
import ./palettes { Theme }
import ./pile { Pile }

const format = 1
const header_size = 16
const checksum_size = 8

pub data Pattern { pile: Pile, look: Look, theme: Theme }

pub fn Pattern.code(self) -> Text {
  // This keeps a link short enough to send. The header's 16 bytes and at most 864 of stacks make
  // 1,174 characters of base64, and the checksum adds 8.
  claim result.size <= 1182

  sealed(@bytes())
}

fn Pattern.bytes(self) -> List<u8> { @header() + pack(@pile) }

fn Pattern.header(self) -> List<u8> {
  outline = @pile.outline
  start: List<u8> = [format, u8(outline.side), u8(Int(@look)), u8(Int(@theme))]
  start + List.filled_by(12, at => {
    bite = outline.bite(Corner.all[at / 2])
    u8(if at % 2 == 0 { bite.before } else { bite.after })
  })
}

fn sealed(bytes: [u8]) -> Text {
  body = codec.base64_url(bytes)
  body + codec.hex(checksum_of(body))
}

fn checksum_of(body: Str) -> List<u8> {
  var bytes = List<u8>()
  bytes.put_be32(crc.crc32(0, body))
  bytes
}

// Only a pattern's own code is read as that pattern. Writing it again tests the checksum and the
// format.
pub fn Pattern.read(code: Str) -> Pattern? {
  claim if result is some(pattern) { pattern.code() == code }
  claim never panics
  claim terminates

  if code.size < checksum_size { return none }
  body = code.bytes[..code.size - checksum_size]
  pattern = try from_bytes(try codec.from_base64_exact(body, codec.base64_url_safe))
  if pattern.code() == code { pattern } else { none }
}

fn outline_in(header: [u8]) -> Outline? {
  require header.size >= header_size

  var bites = [Bite {}; 6]
  for k in 0..6 {
    bites[k] = Bite {
      before: try Height.of(header[4 + 2 * k]),
      after: try Height.of(header[5 + 2 * k]),
    }
  }

  Outline.of(try Side.of(header[1]), bites)
}

fn from_bytes(bytes: [u8]) -> Pattern? {
  if bytes.size < header_size { return none }
  outline = try outline_in(bytes)
  Pattern {
    pile: try Pile.of(outline, try unpack(bytes[header_size..], outline.side)),
    look: try Look.all.get(bytes[2]),
    theme: try Theme.all.get(bytes[3]),
  }
}

pub proof fn every_pattern_comes_back(pattern: Pattern) {
  require pattern.pile.has_pins_only_in_room()
  claim Pattern.read(pattern.code()) == pattern

  bytes = pattern.bytes()
  codec.base64_round_trip(bytes, codec.base64_url_safe)
  prove bytes[header_size..] == pack(pattern.pile)
  prove outline_in(bytes) == pattern.pile.outline
  prove from_bytes(bytes) == pattern
}
