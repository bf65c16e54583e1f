// A line of channels for each priority. Each is a ring of links, so that a channel can leave from
// anywhere in it without a search.
import ./fronts { Fronts, Slot }
import ./message { Channel }

type Link { channel: Channel, previous: Slot, next: Slot }

// Where a channel stands, for claims. In one line, a lower rank is nearer the front.
pub spec data Place { priority: Priority, rank: Int }

// A plain Int has no limits in a `spec data`, but a priority has 64 bits.
type Priority = Int where Int.min_value() <= it <= Int.max_value()

spec data Order { places: List<Place?> = [], next_rank: Int = 0 }

pub type Lines {
  links: List<Link> = [],
  free_slots: List<Slot> = [],  // Those whose channels were removed.
  fronts: Fronts = Fronts.new(),
  order: ProofOnly<Order> = proof_only(Order {}),
}
  claim @order.places.size == @links.size
  claim @order.has_distinct_ranks()
  claim are_rings(@links, @order)
  claim are_fronts(@fronts, @order)
  claim every slot in @free_slots { slot < @links.size and @order.place(slot) is none }
  claim every j in 0..@free_slots.size {
    every i in 0..j { @free_slots[i] != @free_slots[j] }
  }

pub fn Lines.new() -> Lines {
  claim result.slot_count() == 0 and result.channel_count() == 0 and result.size() == 0

  Lines {}
}

// Finds a slot for a channel, which isn't in any line yet.
pub fn Lines.add(edit self, channel: Channel) -> Slot {
  claim (old self).channel(result) is none and @channel_count() == (old self).channel_count() + 1
  claim @slot_count() == max((old self).slot_count(), @channel_count())
  claim @channel(result) == channel and @place(result) is none
  claim @keeps_others_of(old self, result)

  if @free_slots.pop() is some(free) {
    @links[free].channel = channel
    return free
  }

  slot = @links.size
  @links.push(Link { channel, previous: slot, next: slot })
  @order = proof_only(Order { ..@order, places: @order.places + [none] })
  slot
}

// Frees the slot of a channel that's in no line.
pub fn Lines.remove(edit self, slot: Slot) {
  proved require @channel(slot) is not none and @place(slot) is none

  claim never panics
  claim @channel(slot) is none and @channel_count() == (old self).channel_count() - 1
  claim @keeps_others_of(old self, slot) and @slot_count() == (old self).slot_count()

  @free_slots.push(slot)
}

// The channel at the front of the highest line that has any.
pub fn Lines.first(self) -> Channel? {
  claim result == @channel(@first_slot())
  claim if result is none {
    every slot in 0..@slot_count() { @place(slot) is none }
  }

  claim if result is not none { @is_first(@first_slot()) }

  @links[try @fronts.highest()].channel
}

// Puts a channel that's in no line at the back of one.
pub fn Lines.join(edit self, slot: Slot, priority: Int) {
  proved require @channel(slot) is not none and @place(slot) is none

  claim @has_put_at_back(old self, slot, priority) and @size() == (old self).size() + 1

  if @fronts.get(priority) is some(front) {
    back = @links[front].previous
    link(edit @links, back, slot)
    link(edit @links, slot, front)
  } else {
    link(edit @links, slot, slot)
    @fronts.add(priority, slot)
  }

  @order = proof_only(@order.with_at_back(slot, priority))
}

// Takes a channel out of the line that it's in.
pub fn Lines.leave(edit self, slot: Slot, priority: Int) {
  proved require @place(slot)?.priority == priority

  claim never panics
  claim @place(slot) is none and @size() == (old self).size() - 1
  claim @has_only_moved(old self, slot)

  Link { previous, next, .. } = @links[slot]
  if next == slot {
    @fronts.remove(priority)
  } else {
    link(edit @links, previous, next)
    if @fronts.get(priority) == slot { @fronts.change(priority, next) }
  }

  @order = proof_only(Order { ..@order, places: @order.places.with_item_at(slot, none) })
}

// Moves the channel at the front of a line to its back.
pub fn Lines.rotate(edit self, slot: Slot, priority: Int) {
  proved require @place(slot)?.priority == priority and @is_at_front(slot)

  claim never panics
  claim @has_put_at_back(old self, slot, priority) and @size() == (old self).size()

  @fronts.change(priority, @links[slot].next)
  @order = proof_only(@order.with_at_back(slot, priority))
}

fn link(edit links: List<Link>, previous: Slot, next: Slot) {
  require previous < links.size and next < links.size

  links[previous].next = next
  links[next].previous = previous
}

pub spec fn Lines.slot_count(self) -> Int { @links.size }

// How many channels have a slot.
pub spec fn Lines.channel_count(self) -> Int { @links.size - @free_slots.size }

// How many channels are in all of the lines.
pub spec fn Lines.size(self) -> Int { @order.places.count(place => place is not none) }

pub spec fn Lines.channel(self, slot: Int) -> Channel? {
  if @free_slots.any(free => free == slot) { none } else { @links.get(slot)?.channel }
}

pub spec fn Lines.place(self, slot: Int) -> Place? {
  opaque

  claim result is none or 0 <= slot < @slot_count()

  @order.place(slot)
}

pub spec fn Lines.first_slot(self) -> Int { @fronts.highest() else -1 }

pub spec fn Lines.is_ahead(self, other: Int, slot: Int) -> Bool {
  is_ahead(@place(other), @place(slot))
}

pub spec fn Lines.is_at_front(self, slot: Int) -> Bool {
  opaque

  @order.is_at_front(slot)
}

// Whether it's at the front of the highest line.
pub spec fn Lines.is_first(self, slot: Int) -> Bool {
  place = @place(slot) else return false
  @is_at_front(slot) and every other in 0..@slot_count() {
    if @place(other) is some(other_place) { other_place.priority <= place.priority }
  }
}

pub spec fn Lines.has_put_at_back(self, earlier: Lines, slot: Int, priority: Int) -> Bool {
  @has_only_moved(earlier, slot)
    and @place(slot)?.priority == priority
    and every other in 0..@slot_count() {
      if other != slot and @place(other)?.priority == priority { @is_ahead(other, slot) }
    }
}

pub spec fn Lines.has_only_moved(self, earlier: Lines, slot: Int) -> Bool {
  @keeps_others_of(earlier, slot)
    and @slot_count() == earlier.slot_count()
    and @channel_count() == earlier.channel_count()
    and @channel(slot) == earlier.channel(slot)
}

pub spec fn Lines.keeps_others_of(self, earlier: Lines, slot: Int) -> Bool {
  (every other: Slot { other == slot or @place(other) == earlier.place(other) })
    and (every other: Slot { other == slot or @channel(other) == earlier.channel(other) })
    and every other: Slot {
      if other != slot and earlier.is_at_front(other) { @is_at_front(other) }
    }
}

// Whether both places are in one line, with the other nearer its front.
pub spec fn is_ahead(other: Place?, place: Place?) -> Bool {
  other is some(a) and place is some(b) and a.priority == b.priority and a.rank < b.rank
}

spec fn Order.place(self, slot: Int) -> Place? {
  if 0 <= slot < @places.size { @places[slot] } else { none }
}

spec fn Order.with_at_back(self, slot: Int, priority: Priority) -> Order {
  require 0 <= slot < @places.size

  Order {
    places: @places.with_item_at(slot, Place { priority, rank: @next_rank }),
    next_rank: @next_rank + 1,
  }
}

spec fn Order.are_in_one_line(self, other: Int, slot: Int) -> Bool {
  @place(other) is some(a) and @place(slot) is some(b) and a.priority == b.priority
}

spec fn Order.is_ahead(self, other: Int, slot: Int) -> Bool {
  is_ahead(@place(other), @place(slot))
}

spec fn Order.is_at_front(self, slot: Int) -> Bool {
  @place(slot) is not none and every other in 0..@places.size { not @is_ahead(other, slot) }
}

spec fn Order.has_distinct_ranks(self) -> Bool {
  opaque

  (every slot in 0..@places.size {
    if @place(slot) is some(place) { place.rank < @next_rank }
  })
    and every slot in 0..@places.size {
      every other in 0..@places.size {
        slot == other or @place(slot) is none or @place(slot) != @place(other)
      }
    }
}

// Whether `next` is just behind `slot`, or is at the front of a line that has `slot` at its back.
spec fn Order.are_neighbors(self, slot: Int, next: Int) -> Bool {
  @are_in_one_line(slot, next) and every other in 0..@places.size {
    if @is_ahead(slot, next) {
      not (@is_ahead(slot, other) and @is_ahead(other, next))
    } else {
      not @is_ahead(slot, other) and not @is_ahead(other, next)
    }
  }
}

spec fn are_rings(links: [Link], order: Order) -> Bool {
  opaque

  every slot in 0..links.size {
    if order.place(slot) is not none {
      order.are_neighbors(slot, links[slot].next)
        and order.are_neighbors(links[slot].previous, slot)
    }
  }
}

spec fn are_fronts(fronts: Fronts, order: Order) -> Bool {
  opaque

  (every slot in 0..order.places.size {
    if order.place(slot) is some(place) { fronts.get(place.priority) is not none }
  })
    and every priority: Int {
      if fronts.get(priority) is some(front) {
        order.place(front)?.priority == priority and order.is_at_front(front)
      }
    }
}
