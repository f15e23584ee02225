// Generated edits, delays and reorganizations, for the fake supplier to play.
import random
import ./fake_supplier { Event }

pub const story_ids: List<Text> = ["c1", "c2", "c3", "c4", "p1", "p2", "p3", "v1", "v2", "v3"]

// Invents events. Each price is higher than all before it, so a fall shows that an older value has
// replaced a newer one.
pub data Storyteller { rng: random.Rng, price: Int = 100 }

pub fn Storyteller.events(edit self, count: Int) -> List<Event> {
  var events = List<Event>()
  for _ in 0..count { events.push(@event()) }
  events
}

// Puts the products and variants again, so that there's something to lose.
pub fn Storyteller.restock(edit self) -> List<Event> {
  var events = List<Event>()
  for id in story_ids {
    @price += 1
    if id[0] != 'c' { events.push(:put(id, @parent_for(id), @price)) }
  }

  events
}

fn Storyteller.parent_for(edit self, id: Str) -> Text? {
  parents: List<Text?> = if id[0] == 'v' {
    ["p1", "p2", "p3"]
  } else {
    [none, "c1", "c2", "c3", "c4"]
  }

  parents[@rng.below(parents.size)]
}

fn Storyteller.event(edit self) -> Event {
  id = story_ids[@rng.below(story_ids.size)]
  parent = @parent_for(id)
  @price += 1
  match @rng.below(26) {
    0..=4 => :put(id, parent, @price)
    5..=6 => :update(id, "price", @price)
    7 => :update(id, "stock", if @price % 2 == 0 { @price } else { none })
    8..=11 => :move(id, parent)
    12..=13 => :delete(id)
    14..=15 => :lag(@price % 3 != 0)
    16..=18 => :deliver(u8(@rng.below(256)))
    19..=20 => :dissolve(id, parent)
    21..=24 => {
      // The parent is often new, and may come late.
      home = parent else return :move(id, none)
      :several([:put(home, none, @price), :move(id, home)])
    }
    else => :repeat(u8(@rng.below(256)))
  }
}
