// The patterns that would otherwise have been lost, newest first. Each was replaced by an opening,
// starting over or a mirroring, or couldn't be put back in the album.
import ./pattern { Pattern }

// The claims below say 6 and 5 for themselves, so that a slip here can't change them too.
const recent_size = 6

pub type Recent { pub readonly patterns: List<Pattern> }
  claim @patterns.size <= 6
  claim every later in 0..@patterns.size {
    every earlier in 0..later { @patterns[earlier] != @patterns[later] }
  }

pub fn Recent.new() -> Recent { Recent { patterns: [] } }

pub fn Recent.add(edit self, pattern: Pattern) {
  spec before = old @patterns
  claim @patterns.size > 0 and @patterns[0] == pattern

  // The others keep their order, and only the oldest of six is ever pushed out, by a new one.
  claim @patterns[1..] == match before.find(pattern) {
    some(at) => before.without(at)
    none => before[..min(before.size, 5)]
  }

  if @patterns.find(pattern) is some(at) { _ = @patterns.remove(at) }
  @patterns.insert(0, pattern)
  @patterns.truncate(recent_size)
}
