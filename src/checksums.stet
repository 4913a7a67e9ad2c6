// Everything that the store saves ends with a checksum.
import crc

pub const size = 4

// A file of the store doesn't hold what was written to it.
pub data Damaged { name: Text }

pub Damaged is Shown {
  fn text(self) -> Text { "the store's file {@name} is damaged" }
}

// Where some bytes belong. It's part of their checksum, so that bytes from another file or another
// offset, which a power cut or a careless copy can leave, don't pass.
pub data Place { file: Int = 0, offset: Size = 0 }

fn checksum(contents: [u8], place: Place) -> u32 {
  file = crc.crc32c(0, u64(place.file).le_bytes())
  crc.crc32c(crc.crc32c(file, u64(place.offset).le_bytes()), contents)
}

pub fn seal(take contents: List<u8>, place: Place = Place {}) -> List<u8> {
  contents.put_le32(checksum(contents, place))
  contents
}

// Returns the contents, or none if they don't match their checksum.
pub fn unseal(sealed: [u8], place: Place = Place {}) -> [u8]? {
  contents = try sealed.slice(0, sealed.size - size)
  if sealed.le32(contents.size) == checksum(contents, place) { contents } else { none }
}

test "sealed bytes read back only in their own place" (contents: List<u8>) {
  sealed = seal(contents, Place { file: 1, offset: 2 })
  expect unseal(sealed, Place { file: 1, offset: 2 }) == contents
  expect unseal(sealed, Place { file: 2, offset: 2 }) is none
  expect unseal(sealed, Place { file: 1, offset: 3 }) is none
}

test "zeros don't pass for sealed bytes" { expect unseal(List.filled(each(0..20), u8(0))) is none }
