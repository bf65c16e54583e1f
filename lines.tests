type Pick = Int where 0 <= it < 6

type Step = join(Pick, Pick) | leave(Pick) | rotate

data Standing { slot: Slot, priority: Int }

const priorities: List<Int> = [Int.min_value(), 0, 0, 1, 1, Int.max_value()]

// The plain version is one list, in the order of joining.
fn first_of(plain: [Standing]) -> Standing? {
  highest = try plain.map(standing => standing.priority).max()
  plain.first_where(standing => standing.priority == highest)
}

test "the first channel is the one that has waited longest in the highest line" (
  steps: List<Step>,
) {
  var lines = Lines.new(), plain = List<Standing>()
  for slot in 0..6 { expect lines.add(u64(100 + slot)) == slot }

  for step in steps + List.filled(6, Step.rotate) {
    match step {
      :join(slot, pick) => if not plain.any(standing => standing.slot == slot) {
        lines.join(slot, priorities[pick])
        plain.push(Standing { slot, priority: priorities[pick] })
      }
      :leave(slot) => if plain.find_where(standing => standing.slot == slot) is some(index) {
        lines.leave(slot, plain.remove(index).priority)
      }
      :rotate => if first_of(plain) is some(first) {
        lines.rotate(first.slot, first.priority)
        plain.retain(standing => standing != first)
        plain.push(first)
      }
    }

    expect lines.first() == first_of(plain).map(first => u64(100 + first.slot))
  }
}

test "a line that has emptied is forgotten" {
  var lines = Lines.new()
  slot = lines.add(7)
  for priority in 0..100 {
    lines.join(slot, priority)
    lines.leave(slot, priority)
  }

  expect lines.first() is none and lines.fronts.get(each(0..100)) is none
}

test "a removed channel's slot goes to the next that's added" {
  var lines = Lines.new()
  for channel in 0..3 { lines.join(lines.add(u64(channel)), 0) }
  lines.leave(1, 0)
  lines.remove(1)
  expect lines.add(7) == 1 and lines.add(8) == 3

  lines.join(1, 0)
  for (slot, channel) in [(0, 0), (2, 2), (1, 7)] {
    expect lines.first() == u64(channel)
    lines.leave(slot, 0)
  }

  expect lines.first() is none
}
