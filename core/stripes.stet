// Divides a network's places among some regions, so that each region can have a lock of its own.
// A place's *offset* is where it is in its region. src/demo/layout.stet does the same for the demo.

// With this many blocks in each region, a search's frontier is spread over all the regions, and yet
// places with close numbers mostly share one.
const bits_of_blocks_per_region = 7

type Bits = Int where 0 <= it <= 62

// The places are dealt out to the regions in blocks.
pub type Stripes { pub readonly region_size: Size, region_bits: Bits, block_bits: Bits }

// Makes at least `min_regions` regions.
pub fn Stripes.new(place_count: Size, min_regions: Int) -> Stripes {
  region_bits = u64(min_regions - 1).bit_width()
  block_bits = max(u64(place_count).bit_width() - region_bits - bits_of_blocks_per_region, 0)
  region_size = ((place_count >> (block_bits + region_bits)) + 1) << block_bits
  Stripes { region_size, region_bits, block_bits }
}

pub fn Stripes.region_count(self) -> Int { 1 << @region_bits }

pub spec fn Stripes.region(self, place: Int) -> Int {
  place / (1 << @block_bits) % (1 << @region_bits)
}

pub spec fn Stripes.offset(self, place: Int) -> Int {
  block_size = 1 << @block_bits
  place / block_size / (1 << @region_bits) * block_size + place % block_size
}

pub fn Stripes.region_of(self, place: Int) -> Int {
  claim if place >= 0 { result == @region(place) }

  (place >> @block_bits) & (@region_count() - 1)
}

pub fn Stripes.offset_of(self, place: Int) -> Int {
  claim if place >= 0 { result == @offset(place) }

  round = place >> (@block_bits + @region_bits)
  (round << @block_bits) | (place & ((1 << @block_bits) - 1))
}

pub proof fn no_offset_is_shared(stripes: Stripes, place: Size, other: Size) {
  require place != other
  claim stripes.region(place) != stripes.region(other)
    or stripes.offset(place) != stripes.offset(other)
}
