// Little-endian numbers of each size. Where the size is a literal, each call is one instruction,
// which copying the bytes wouldn't be.

pub type WordSize = Int where it == 1 or it == 2 or it == 4 or it == 8

pub inline fn load(bytes: [u8]) -> u64 {
  claim bytes.size <= 8 and bytes == result.le_bytes()[..bytes.size]

  match bytes.size {
    1 => bytes[0]
    2 => bytes.load_le16(0)
    4 => bytes.load_le32(0)
    8 => bytes.load_le64(0)
    else => panic("a word has a WordSize")
  }
}

pub inline fn store(edit bytes: [u8], value: u64) {
  claim bytes.size <= 8 and bytes == value.le_bytes()[..bytes.size]

  match bytes.size {
    1 => bytes[0] = u8(value)
    2 => bytes.store_le16(0, u16(value))
    4 => bytes.store_le32(0, u32(value))
    8 => bytes.store_le64(0, value)
    else => panic("a word has a WordSize")
  }
}
