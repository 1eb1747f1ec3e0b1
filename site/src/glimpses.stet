// The shuffle is far too quick to follow, so the picture takes a glimpse of the pile now and then,
// and its stacks rise and sink from each glimpse to the next.
import ./pile { Pile }

pub const seconds_apart: F32 = 0.5

// The last three glimpses. `progress` runs from 0 when the latest was taken to 1 when the next is
// due.
pub type Glimpses {
  pub readonly older: Pile,
  pub readonly previous: Pile,
  pub readonly latest: Pile,
  pub readonly count: Int = 0,
  pub readonly progress: F32 = 0,
}

pub fn Glimpses.new(pile: Pile) -> Glimpses {
  Glimpses { older: pile, previous: pile, latest: pile }
}

// The picture jumps to this pile, without passing through the earlier glimpses.
pub fn Glimpses.skip_to(edit self, pile: Pile) {
  (@older, @previous, @latest) = (pile, pile, pile)
  @count += 1
}

// Returns true if it was time for another glimpse.
pub fn Glimpses.step(edit self, pile: Pile, seconds: F32) -> ignorable Bool {
  @progress += seconds / seconds_apart
  if @progress < 1 { return false }

  @older = replace(edit @previous, replace(edit @latest, pile))
  @count += 1
  @progress -= 1
  true
}
