// Divides a city's slots among some regions, so that each region can have a lock of its own.
// A slot's *offset* is where it is in its region.
//
// The arithmetic is that of core/stripes.stet, which is private to the package, and the demo only
// uses what an importer could. The two are also tuned differently: this one has larger blocks,
// regions with no room to spare, and offsets that are known to fit in 30 bits.

import ./grid { Slot }

type Bits = Int where 0 <= it <= 30

// Slots are dealt out to the regions in blocks, so that most neighbors share a region, and yet a
// search's frontier is spread over all of them.
pub type Layout { pub readonly slot_count: Size, region_bits: Bits, pub readonly block_bits: Bits }

// Makes at least this many regions, and gives each about four to eight blocks.
pub fn Layout.new(slot_count: Size, min_regions: Int) -> Layout {
  claim result.slot_count == slot_count
  claim if min_regions == 1 {
    every slot: Slot { result.region(slot) == 0 and result.offset(slot) == slot }
  }

  region_bits = u64(min_regions - 1).bit_width()
  block_bits = max(u64(slot_count - 1).bit_width() - region_bits - 3, 0)
  Layout { slot_count, region_bits, block_bits }
}

pub fn Layout.region_count(self) -> Int { 1 << @region_bits }
pub fn Layout.block_size(self) -> Size { 1 << @block_bits }

pub fn Layout.region_size(self, region: Int) -> Size {
  round_size = @block_size() * @region_count()
  in_last_round = (@slot_count % round_size - region * @block_size()).clamp(0, @block_size())
  @slot_count / round_size * @block_size() + in_last_round
}

pub spec fn Layout.region(self, slot: Int) -> Int {
  slot / (1 << @block_bits) % (1 << @region_bits)
}

pub spec fn Layout.offset(self, slot: Int) -> Int {
  block_size = 1 << @block_bits
  slot / block_size / (1 << @region_bits) * block_size + slot % block_size
}

pub fn Layout.region_of(self, slot: Slot) -> Int {
  claim result == @region(slot)

  (slot >> @block_bits) & (@region_count() - 1)
}

pub fn Layout.offset_of(self, slot: Slot) -> Slot {
  claim result == @offset(slot)

  round = slot >> (@block_bits + @region_bits)
  (round << @block_bits) | (slot & (@block_size() - 1))
}

// A run of slots that's no longer than a block, and is aligned to its size, stays together.
pub proof fn runs_stay_together(layout: Layout, run_bits: Size, slot: Size) {
  spec first = slot / (1 << run_bits) * (1 << run_bits)

  require run_bits <= layout.block_bits

  claim layout.region(slot) == layout.region(first)
  claim layout.offset(slot) == layout.offset(first) + slot - first
}
