// A desk as it's written in a link, and in the browser's storage. Links that have been sent can't
// be changed, so neither can this format.
import codec
import crc { crc32 }
import unicode
import ./cube { Face }
import ./design { Breach, Design, Postage, Thing, square_count }
import ./grid { Heading }

// In an address, this comes between the # and the desk.
pub const fragment_prefix = "desk="

pub const most_title_characters = 40

pub type Title = Text
  where 1 <= it.char_count() <= most_title_characters and not unicode.trim(it).is_empty()

// All that a link holds. It has no par, so it can't give a wrong one.
pub data Parcel { title: Title, design: Design }

pub type Unreadable = damaged | bad_title | breaks(Breach)

fn byte_of(square: Thing?) -> u8 {
  match square {
    none => 0
    some(:cube) => 1
    some(:envelope) => 2
    some(:pin) => 3
    some(:eraser) => 4
    some(:stamp(postage)) => {
      u8(
        8
          + Int(postage.face) * 8
          + Int(postage.heading) * 2
          + if postage.must_be_upright { 1 } else { 0 }
      )
    }
  }
}

fn is_square(byte: u8) -> Bool { byte is 0..=4 | 8..=55 }

fn square_of(byte: u8) -> Thing? {
  match byte {
    1 => :cube
    2 => :envelope
    3 => :pin
    4 => :eraser
    8..=55 => :stamp(Postage {
      face: Face.all[Int(byte) / 8 - 1],
      heading: Heading.all[Int(byte) % 8 / 2],
      must_be_upright: byte % 2 == 1,
    })
    else => none
  }
}

const design_size = 2 + square_count

fn bytes_of(design: Design) -> List<u8> {
  [u8(design.width), u8(design.height)] + design.squares.map(byte_of)
}

fn design_of(bytes: [u8]) -> Design fails Unreadable {
  if bytes.size != design_size or not bytes[2..].all(is_square) { fail Unreadable.damaged }
  Design(bytes[0], bytes[1], bytes[2..].map(square_of)) catch breach {
    fail Unreadable.breaks(breach)
  }
}

// The bytes, a dot and their checksum. A text that's cut short lacks the dot or some of the digits.
// It ends in a digit or a letter, since a chat program may leave other signs out of a link.
fn sealed(bytes: [u8]) -> Text { "{codec.base64_url(bytes)}.{checksum_of(bytes)}" }

fn checksum_of(bytes: [u8]) -> Text {
  var sum = List<u8>()
  sum.put_be32(crc32(0, bytes))
  codec.hex(sum)
}

fn unsealed(text: Str) -> List<u8> fails Unreadable {
  (body, some(checksum)) = text.cut('.') else fail Unreadable.damaged
  bytes = codec.from_base64_exact(body, codec.base64_url_safe) else fail Unreadable.damaged
  if checksum != checksum_of(bytes) { fail Unreadable.damaged }
  bytes
}

pub fn written_design(design: Design) -> Text { sealed(bytes_of(design)) }

pub fn read_design(text: Str) -> Design fails Unreadable { design_of(unsealed(text)) }

pub fn written(parcel: Parcel) -> Text { sealed(packed(parcel)) }

pub fn read(text: Str) -> Parcel fails Unreadable { unpacked(unsealed(text)) }

// A par can take seconds to work out, so the browser keeps it, under the same checksum as its desk.
pub fn written_with_par(parcel: Parcel, par: u32) -> Text { sealed(packed_with_par(parcel, par)) }

pub fn read_with_par(text: Str) -> (Parcel, u32) fails Unreadable {
  bytes = unsealed(text)
  par = bytes.be32(0) else fail Unreadable.damaged
  (unpacked(bytes[4..]), par)
}

fn packed(parcel: Parcel) -> List<u8> { bytes_of(parcel.design) + parcel.title.bytes }

fn packed_with_par(parcel: Parcel, par: u32) -> List<u8> {
  var bytes = List<u8>()
  bytes.put_be32(par)
  bytes + packed(parcel)
}

fn unpacked(bytes: [u8]) -> Parcel fails Unreadable {
  if bytes.size < design_size { fail Unreadable.damaged }
  design = design_of(bytes[..design_size])
  words = bytes[design_size..].utf8() else fail Unreadable.damaged
  Parcel { title: Title.of(words) else fail Unreadable.bad_title, design }
}

pub proof fn a_link_opens_as_just_its_desk(parcel: Parcel) {
  claim read(written(parcel)) == parcel

  a_parcel_unpacks(parcel)
  a_seal_opens(packed(parcel))
}

pub proof fn a_kept_desk_comes_back(parcel: Parcel, par: u32) {
  claim read_with_par(written_with_par(parcel, par)) == (parcel, par)

  a_parcel_unpacks(parcel)
  a_seal_opens(packed_with_par(parcel, par))
  prove packed_with_par(parcel, par)[4..] == packed(parcel)
}

pub proof fn a_design_comes_back(design: Design) {
  claim read_design(written_design(design)) == design

  a_design_unpacks(design)
  a_seal_opens(bytes_of(design))
}

pub proof fn a_link_that_is_cut_short_is_refused(parcel: Parcel, part: Str) {
  require part.size < written(parcel).size and written(parcel).starts_with(part)
  claim read(part) fails :damaged
}

proof fn a_seal_opens(bytes: [u8]) { claim unsealed(sealed(bytes)) == bytes }

proof fn a_parcel_unpacks(parcel: Parcel) {
  claim unpacked(packed(parcel)) == parcel

  a_design_unpacks(parcel.design)
  prove packed(parcel)[design_size..] == parcel.title.bytes
}

proof fn a_design_unpacks(design: Design) {
  claim design_of(bytes_of(design)) == design

  prove every square: Thing? {
    is_square(byte_of(square)) and square_of(byte_of(square)) == square
  }

  prove bytes_of(design)[2..].map(square_of) == design.squares
}
