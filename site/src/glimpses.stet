// The shuffle is far too quick to follow, so the picture takes a glimpse of the pile now and then.
import ./pile { Pile }
import ./plane { for_each_vertex }
import ./tiling { level }

pub const seconds_apart: F32 = 0.4

// `latest` is the level of each vertex, and `age` is the time since it was taken.
pub type Glimpses { pub readonly latest: List<Int>, pub readonly count: Int = 0, age: F32 = 0 }

pub fn Glimpses.new(pile: Pile) -> Glimpses { Glimpses { latest: levels_of(pile) } }

fn levels_of(pile: Pile) -> List<Int> { for_each_vertex((u, v) => level(pile, u, v)) }

pub fn Glimpses.step(edit self, pile: Pile, seconds: F32) {
  @age += seconds
  if @age < seconds_apart { return }

  @age -= seconds_apart
  @latest = levels_of(pile)
  @count += 1
}
