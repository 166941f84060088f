// A set of divers as one word. Bit i stands for the diver in lane i, counting from 0.

pub const capacity = 64

pub type Mask = u64

pub inline fn has(mask: Mask, lane: Int) -> Bool {
  require 0 <= lane < capacity
  claim result == has_bit(mask, lane)

  (mask >> lane) & 1 == 1
}

// Returns the positions of the items that pass the test.
pub inline fn of<T>(items: [T], passes: fn(T) -> Bool) -> Mask {
  require items.size <= capacity
  claim every lane in 0..capacity {
    has_bit(result, lane) == (lane < items.size and passes(items[lane]))
  }

  var mask: Mask = 0
  for lane, item in items {
    mask |= if passes(item) { u64(1) << lane } else { 0 }
  }

  mask
}

test "the first item is the lowest bit, and the last of 64 is the highest" {
  expect of([true, true, false, true], flag => flag) == 0b1011
  expect of(List.filled_by(capacity, i => i), i => i == 63) == 1 << 63
}
