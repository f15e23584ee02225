// The bytes of the file named state: a marker, the follower, and a CRC-32 of both.
import bytes
import crc
import ./catalogs { Catalog }
import ./editions { Edition }
import ./replicas { Replica }
import ./followers { Follower }

const marker: [u8] = "follow-catalog state\n"
const checksum_size = 4

// Earlier releases saved just the follower, which always began so. It's nothing like the marker, so
// that damage can't make a state pass for one of theirs.
const bare_start: [u8] = [0x83, 0x19, 0x05, 0x4e, 0x85, 0xe8, 0x90]

// Whether the file is a state of this follower, as this release or an earlier one saves it.
pub spec fn holds(file: [u8], follower: Follower) -> Bool {
  body_of(file) is some(body) and bytes.spells(body, follower)
}

pub fn encode(follower: Follower) -> List<u8> {
  claim holds(result, follower) and is_intact(result)

  var file = copy marker
  bytes.encode_to(follower, edit file)
  file.put_be32(crc.crc32(0, file))
  file
}

// Returns none if the file is damaged.
pub fn decode(file: [u8]) -> Follower? {
  claim every follower: Follower {
    if holds(file, follower) { result is some(read) and identical(read, follower) }
  }

  proof maps_go_by_entries()

  // Taking the follower a part at a time saves a long search.
  prove every got: Catalog {
    every value: Catalog {
      if bytes.is_copy(got, value) { identical(got, value) }
    }
  }

  prove every got: Edition {
    every value: Edition {
      if bytes.is_copy(got, value) { identical(got, value) }
    }
  }

  prove every got: Replica {
    every value: Replica {
      if bytes.is_copy(got, value) { identical(got, value) }
    }
  }

  bytes.try_decode<Follower>(try body_of(file))
}

fn body_of(file: [u8]) -> [u8]? {
  if file.starts_with(bare_start) { return file }
  if is_intact(file) { file[marker.size..file.size - checksum_size] } else { none }
}

pub fn is_intact(file: [u8]) -> Bool {
  end = file.size - checksum_size
  end >= marker.size and file.starts_with(marker) and file.be32(end) == crc.crc32(0, file[..end])
}

// If any one byte of a state is changed, even in its marker or its checksum, it isn't read.
pub proof fn a_changed_byte_is_noticed(file: [u8], at: Int, byte: u8) {
  require is_intact(file), 0 <= at < file.size, byte != file[at]
  claim decode(file.with_item_at(at, byte)) is none

  spec end = file.size - checksum_size
  if at < end {
    crc.crc32_shows_change(0, file[..end], at, byte)
  } else {
    prove file.with_item_at(at, byte)[..end] == file[..end]
  }
}
