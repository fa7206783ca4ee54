// A simulated disk: numbered blocks of one size, which grows as blocks are needed.
import crc

// Positions inside a block are stored in 16 bits.
pub type BlockSize = Int where 512 <= it <= 32_768

pub type Block = u32

// Block 0 is the header. Each free block begins with the number of the next, or 0 if it's the last.
// The checksum covers all that follows it, and is only filled in when an image is made.
const magic = "livefol1"
const checksum_at = 8
const block_size_at = 12
const first_free_at = 16
const serial_at = 20

// Bytes that aren't a volume's image, with the part that's wrong.
pub data Damaged { what: Text }

Damaged is Shown {
  fn text(self) -> Text { "the image is damaged: {@what} isn't as it should be" }
}

pub type Disk { pub readonly block_size: BlockSize, bytes: List<u8> }

// A block's bytes. One that's past the end has none.
pub spec fn Disk.contents(self, block: Block) -> [u8] {
  opaque
  start = Int(block) * @block_size
  if start + @block_size <= @bytes.size { @bytes[start..start + @block_size] } else { [] }
}

// Whether every block that it had before is as it was, apart from the header and one other.
spec fn Disk.keeps_all_but(self, changed: Block, before: Disk) -> Bool {
  every block: Block {
    if 0 < block < before.block_count() and block != changed {
      @contents(block) == before.contents(block)
    }
  }
}

// Whether its header is one that `load` accepts.
spec fn Disk.has_its_header(self) -> Bool {
  @bytes.size >= @block_size
    and @bytes.size % @block_size == 0
    and @bytes.starts_with(magic)
    and @bytes.load_le32(block_size_at) == @block_size
    and Size.of(@bytes.load_le64(serial_at)) is not none
}

pub fn Disk.new(block_size: BlockSize) -> Disk {
  claim result.has_its_header()

  var bytes = List.filled(block_size, u8(0))
  bytes[..magic.size].copy_from(magic)
  bytes.store_le32(block_size_at, u32(block_size))
  Disk { block_size, bytes }
}

fn checksum(image: [u8]) -> u32 { crc.crc32c(0, image[block_size_at..]) }

pub fn Disk.image(self) -> List<u8> {
  var image = copy @bytes
  image.store_le32(checksum_at, checksum(image))
  image
}

pub fn Disk.load(take image: List<u8>) -> Disk {
  if not image.starts_with(magic) { fail Damaged { what: "its start" } }
  stated_size = image.le32(block_size_at) else fail Damaged { what: "its length" }
  block_size = BlockSize.of(stated_size) else fail Damaged { what: "the block size" }
  if image.size % block_size != 0 { fail Damaged { what: "its length" } }
  if image.load_le32(checksum_at) != checksum(image) { fail Damaged { what: "its checksum" } }
  if Size.of(image.load_le64(serial_at)) is none { fail Damaged { what: "the last id" } }
  Disk { block_size, bytes: image }
}

// An image can be loaded, and has every block as it was.
pub proof fn an_image_reads_back(saved: Disk) {
  require saved.has_its_header()

  claim Disk.load(saved.image()) succeeds
  claim if Disk.load(saved.image()) returns loaded {
    loaded.block_size == saved.block_size
      and loaded.block_count() == saved.block_count()
      and loaded.first_free() == saved.first_free()
      and loaded.last_serial() == saved.last_serial()
      and loaded.keeps_all_but(0, saved)
  }
}

pub fn Disk.block_count(self) -> Size { @bytes.size / @block_size }

// Lends a block to code that changes the disk. Queries go through a Reader, which counts.
pub fn Disk.block(self, block: Block) -> edit [u8] {
  start = Int(block) * @block_size
  @bytes[start..start + @block_size]
}

pub fn Disk.copy_block(edit self, source: Block, target: Block) {
  claim @contents(target) == (old self).contents(source) and @keeps_all_but(target, old self)

  @bytes.copy_items(Int(source) * @block_size, Int(target) * @block_size, @block_size)
}

// Returns a block of zeros.
pub fn Disk.allocate(edit self) -> Block {
  spec first = (old self).first_free()
  claim result == if first == 0 { (old self).block_count() } else { first }
  claim @keeps_all_but(result, old self)
  claim if (old self).has_its_header() and (first == 0 or (old self).next_free(first) is not none) {
    @has_its_header() and @contents(result) == repeated_byte(0, @block_size)
  }

  reused = @first_free()
  if reused != 0 {
    @bytes.store_le32(first_free_at, @block(reused).load_le32(0))
    @block(reused).store_le32(0, 0)
    return reused
  }

  block = u32(@block_count())
  @bytes.grow_by(@block_size, 0)
  block
}

// Wipes a block, and keeps it for reuse.
pub fn Disk.free(edit self, block: Block) {
  require block != 0

  claim @keeps_all_but(block, old self)
  claim if (old self).has_its_header() { @has_its_header() }
  claim @first_free() == block and @next_free(block) == (old self).first_free()

  next = @first_free()
  @block(block).fill(0)
  @block(block).store_le32(0, next)
  @bytes.store_le32(first_free_at, block)
}

pub fn Disk.first_free(self) -> Block { @bytes.load_le32(first_free_at) }

// Returns the block that follows a free one in the list, or none if it wasn't left as a free one
// is.
pub fn Disk.next_free(self, block: Block) -> Block? {
  if @block(block)[4..].all(byte => byte == 0) { @block(block).load_le32(0) } else { none }
}

pub fn Disk.last_serial(self) -> Int { Int(@bytes.load_le64(serial_at)) }

// Returns 1, then 2 and so on, over the disk's whole life.
pub fn Disk.new_serial(edit self) -> Int {
  serial = @last_serial() + 1
  @bytes.store_le64(serial_at, u64(serial))
  serial
}

// Reads a disk, and counts the reads. There's no cache, so a block that's read twice counts twice.
pub type Reader { pub readonly disk: read Disk, pub readonly blocks_read: Size = 0 }

pub fn Disk.reader(self) -> Reader { Reader { disk: self } }

pub fn Reader.read(edit self, block: Block) -> [u8] {
  claim result == @disk.contents(block) and result.size == @disk.block_size

  @blocks_read += 1
  @disk.block(block)
}

pub fn Reader.block_size(self) -> BlockSize { @disk.block_size }
