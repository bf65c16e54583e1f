// Which channel is at the front of each priority's line.
import sorted { SortedMap }

// Stands for a channel in the lines, so that following a link needs no lookup.
pub type Slot = Size

// An empty line has no front. Priority 0's is kept out of the map, which would otherwise allocate
// whenever a sender that sets no priorities got something to send.
pub type Fronts { at_zero: Slot? = none, others: SortedMap<Int, Slot> = SortedMap.new() }
  claim @others.is_valid() and @others.get(0) is none

pub fn Fronts.new() -> Fronts {
  claim every priority: Int { result.get(priority) is none }

  Fronts {}
}

pub fn Fronts.get(self, priority: Int) -> Slot? {
  if priority == 0 { @at_zero } else { @others.get(priority) }
}

// The front of the highest line that has one.
pub fn Fronts.highest(self) -> Slot? {
  claim result == @get(@highest_priority())
  claim every priority: Int {
    @get(priority) is none or (result is not none and priority <= @highest_priority())
  }

  last = @others.last() else return @at_zero
  if last.key > 0 or @at_zero is none { last.value } else { @at_zero }
}

pub fn Fronts.add(edit self, priority: Int, front: Slot) {
  claim @get(priority) == front and @keeps_others_of(old self, priority)

  if priority == 0 { @at_zero = front } else { _ = @others.put(priority, front) }
}

pub fn Fronts.change(edit self, priority: Int, front: Slot) {
  proved require @get(priority) is not none

  claim never panics
  claim @get(priority) == front and @keeps_others_of(old self, priority)

  if priority == 0 {
    @at_zero = front
  } else {
    edit entry = @others.get(priority) else panic("the line has a front")
    entry = front
  }
}

pub fn Fronts.remove(edit self, priority: Int) {
  claim @get(priority) is none and @keeps_others_of(old self, priority)

  if priority == 0 { @at_zero = none } else { _ = @others.remove(priority) }
}

pub spec fn Fronts.highest_priority(self) -> Int {
  last = @others.entries().last() else return 0
  if @at_zero is none { last.key } else { max(last.key, 0) }
}

pub spec fn Fronts.keeps_others_of(self, earlier: Fronts, priority: Int) -> Bool {
  every other: Int { other == priority or @get(other) == earlier.get(other) }
}
