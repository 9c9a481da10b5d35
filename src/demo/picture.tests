import ./junctions { Junction }
import ./samples

// The start is in the northwest, and the southeast is water.
const land = Junction { height_mm: 0 }

fn town() -> City {
  samples.city_of([land, land, land, Junction { ..land, is_water: true }])
}

fn map() -> EffortMap { samples.map_of(0, [0, 99, unreachable, unreachable]) }

expect text(map(), town(), 99) == ["09", ".~"]

test "a picture has a header, and padded rows of blue, green and red from the bottom up" {
  bytes = bmp(map(), town(), 99, [Leg { from: 0, direction: :east }])
  expect bytes.starts_with("BM") and bytes.le32(2) == u32(bytes.size)
  expect bytes.le32(10) == 54 and bytes.le32(18) == 2 and bytes.le32(22) == 2
  expect bytes[54..62] == [0xac, 0xb3, 0xb8, 0xf0, 0xd4, 0xa8, 0, 0]
  expect bytes[62..] == [0x2a, 0x20, 0xe8, 0x49, 0x00, 0x3b, 0, 0]
}
