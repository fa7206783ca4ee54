test "freed blocks are wiped, and are reused before the disk grows" {
  var disk = Disk(512)
  first = disk.allocate()
  second = disk.allocate()
  disk.block(first).fill(7)
  disk.block(second).fill(8)
  disk.free(first)
  disk.free(second)
  expect disk.allocate() == second and disk.allocate() == first
  expect disk.block(first).all(byte => byte == 0) and disk.block(second).all(byte => byte == 0)
  expect disk.block_count() == 3
  expect disk.allocate() == 3
}

test "a reader counts every read" {
  var disk = Disk(512)
  block = disk.allocate()
  disk.block(block)[511] = 9
  var reader = disk.reader()
  held = reader.read(block)
  expect reader.read(block) == held and held[511] == 9
  expect reader.blocks_read == 2
}
