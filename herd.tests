test "a write that the power cuts off is undone, torn or just not confirmed" {
  (cut, left) = each((Cut.before, "old!"), (Cut.during, "ne"), (Cut.after, "new!"))
  slot = Slot { volume: 1, stripe: 0 }
  var on_drive = Herd.new(1), in_journal = Herd.new(1)

  on_drive.cut_power(1, cut)
  with Drives = edit on_drive {
    expect Drives.put(0, slot, copy "old!".bytes) is :stored
    expect Drives.put(0, slot, copy "new!".bytes) is :unreachable
  }

  in_journal.cut_power(1, cut)
  with Journal = edit in_journal {
    expect Journal.save("a", copy "old!".bytes) is :saved
    expect Journal.save("a", copy "new!".bytes) is :failed
  }

  expect on_drive.drives[0].blocks.get(slot) == left.bytes
  expect in_journal.journal.get("a") == left.bytes
}

test "nothing happens until the power is back" {
  var herd = Herd.new(1)
  herd.cut_power(0, :after)
  with Drives, Journal = edit herd {
    expect Journal.save("a", []) is :failed
    expect Journal.remove("a") is :failed
    expect Drives.fetch(0, Slot { volume: 1, stripe: 0 }) is :unreachable
  }

  expect herd.fetches.is_empty()
  expect herd.restore_power()
  with Journal = edit herd { expect Journal.names() == :names(["a"]) }
}
