// What the album holds, and in what order.
import ./pattern { Pattern }

// The claim below says 24 for itself, so that a slip here can't change it too.
pub const album_size = 24

// The entry with the highest rank comes first.
pub data Entry { key code: Text, pattern: Pattern, rank: Size }

// A spoiled rank only sends its pattern to the back.
pub fn Entry.read(code: Str, rank: Str) -> Entry? {
  claim (result is none) == (Pattern.read(code) is none)
  claim if result is some(entry) { entry.code == code and entry.pattern.code() == code }

  Entry { code, pattern: try Pattern.read(code), rank: Size.of(rank.to_int() else 0) else 0 }
}

// The rank that would put a pattern first, or none if there's no room for it.
pub fn first_rank(entries: [Entry], code: Str) -> Int? {
  claim (result is none) == (entries.size >= 24 and every entry in entries { entry.code != code })
  claim if result is some(rank) {
    every entry in entries { entry.rank < rank }
  }

  if entries.size >= album_size and not entries.any(entry => entry.code == code) { return none }
  (entries.map(entry => entry.rank).max() else 0) + 1
}
