const layout = Layout { moorings: 20, block_size: 4 }

test "a layout needs a mooring for each block of a stripe" {
  expect Layout.of(Code {}, 18, 1) is not none
  expect Layout.of(Code {}, 17, 1) is none and Layout.of(Code {}, -1, 1) is none
  expect Layout.of(Code {}, 18, 0) is none
}

test "every mooring takes its turn at every position" {
  for position in 0..18 {
    homes = List.filled_by(20, stripe => Int(layout.home(40 + stripe, position)))
    expect homes.sorted() == List.filled_by(20, mooring => mooring)
  }
}

test "a partial stripe counts as a stripe" {
  sizes = [0, 1, 48, 49].map(size => Volume.of(layout, List.filled(size, u8(7))).stripes())
  expect sizes == [0, 1, 1, 2]
}

test "the id depends on the data and on the layout" {
  id = Volume.of(layout, "tide").id
  expect id == Volume.of(layout, "tide").id
  expect id != Volume.of(layout, "time").id
  expect id != Volume.of(Layout { ..layout, moorings: 21 }, "tide").id
}

test "a volume can be saved and read back" {
  volume = Volume.of(layout, "tide")
  expect bytes.try_decode<Volume>(bytes.encode(volume)) == volume
}

test "a seal only opens on the same bytes, at the same address" {
  volume = Volume.of(layout, "tide")
  var sealed: List<u8> = [1, 2, 3, 4]
  volume.seals().of(5).seal(6, edit sealed)
  expect opens(volume, 5, 6, sealed) and sealed[..4] == [1, 2, 3, 4]

  expect not opens(volume, 6, 6, sealed) and not opens(volume, 5, 5, sealed)
  expect not opens(Volume.of(layout, "time"), 5, 6, sealed)
  expect not opens(Volume { ..volume, layout: Layout { ..layout, moorings: 21 } }, 5, 6, sealed)
  for at in 0..sealed.size {
    var damaged = copy sealed
    damaged[at] ^= 0x10
    expect not opens(volume, 5, 6, damaged)
    expect not opens(volume, 5, 6, sealed[..at])
  }
}

fn opens(volume: Volume, stripe: Size, position: Size, sealed: [u8]) -> Bool {
  volume.seals().of(stripe).is_sound(position, sealed)
}
