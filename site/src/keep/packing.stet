// The text that a design is saved as, and the text that a link holds. Each is base64 of a version,
// its contents and a checksum. The guideways keep every bit, so nothing drifts as they're passed
// on.
import codec
import crc
import ../map/guideway { Guideway, Spot }
import ../map/plan as plans { Plan, keep_the_rules }
import ../rules/traffic { usual_limit }
import ./names { is_name }

const design_version: u8 = 1

// A link starts with the longest train, and goes on as an old one did. Old ones are only read.
const link_version: u8 = 2
const old_link_version: u8 = 1

const guideway_bytes = 20

// What a link holds. `patience` is in ticks, and `limit` is the longest train.
pub data Parcel { name: Text, patience: u16, limit: u16, plan: Plan }

pub fn pack(plan: Plan) -> Text { seal(design_version, bytes_of(plan.guideways.keys())) }

// It's none if the text is damaged, or its guideways break a rule.
pub fn unpack(text: Str) -> Plan? { plan_in(try unseal(design_version, text)) }

pub fn Parcel.pack(self) -> Text { pack_link(@name, @patience, @limit, @plan.guideways.keys()) }

// This takes any guideways, so that tests can make a link that breaks the rules.
pub fn pack_link(name: Str, patience: u16, limit: u16, guideways: [Guideway]) -> Text {
  var bytes = List<u8>()
  bytes.put_be16(limit)
  bytes.put_be16(patience)
  bytes.put_be16(u16(name.size))
  seal(link_version, concat([bytes, name, bytes_of(guideways)]))
}

pub fn Parcel.unpack(text: Str) -> Parcel? {
  bytes = unseal(link_version, text)
    else return parcel_in(try unseal(old_link_version, text), u16(usual_limit))
  limit = try bytes.be16(0)
  parcel_in(bytes[2..], limit)
}

fn parcel_in(bytes: [u8], limit: u16) -> Parcel? {
  (patience, name_end) = (try bytes.be16(0), 4 + Int(try bytes.be16(2)))
  if name_end > bytes.size { return none }
  name = try bytes[4..name_end].utf8()
  if not is_name(name) { return none }
  Parcel { name, patience, limit, plan: try plan_in(bytes[name_end..]) }
}

spec fn lists(bytes: [u8], guideways: [Guideway]) -> Bool {
  bytes.size == guideways.size * guideway_bytes
    and every k, guideway in guideways { guideway_at(bytes, k * guideway_bytes) == guideway }
}

fn bytes_of(guideways: [Guideway]) -> List<u8> {
  claim lists(result, guideways)

  var bytes = List<u8>()
  for it in guideways {
    for word in [it.from.x, it.from.y, it.to.x, it.to.y, it.bend] { bytes.put_be32(word) }
  }

  bytes
}

fn plan_in(bytes: [u8]) -> Plan? {
  claim every plan: Plan {
    if lists(bytes, plan.guideways.keys()) { result == plan }
  }

  if bytes.size % guideway_bytes != 0 { return none }
  listed = List.filled_by(bytes.size / guideway_bytes, k => guideway_at(bytes, k * guideway_bytes))
  guideways = Set.of(listed)
  if guideways.size < listed.size { return none }
  prove every plan: Plan {
    if lists(bytes, plan.guideways.keys()) { listed == plan.guideways.keys() }
  }

  Plan.of(guideways)
}

fn guideway_at(bytes: [u8], at: Int) -> Guideway {
  Guideway {
    from: Spot { x: bytes.load_be32(at), y: bytes.load_be32(at + 4) },
    to: Spot { x: bytes.load_be32(at + 8), y: bytes.load_be32(at + 12) },
    bend: bytes.load_be32(at + 16),
  }
}

fn seal(version: u8, contents: [u8]) -> Text {
  claim unseal(version, result) == some(contents)

  var bytes: List<u8> = [version]
  bytes.extend(contents)
  bytes.put_be32(crc.crc32(0, bytes))
  codec.base64_url(bytes)
}

fn unseal(version: u8, text: Str) -> List<u8>? {
  bytes = try codec.from_base64_exact(text, codec.base64_url_safe)
  end = bytes.size - 4
  if end < 1 or bytes[0] != version or bytes.be32(end) != crc.crc32(0, bytes[..end]) { return none }
  bytes[1..end]
}

// Every plan opens again as it was, from a saved design and from a link.
pub proof fn opens_again(parcel: Parcel) {
  require is_name(parcel.name)
  claim if unpack(pack(parcel.plan)) returns opened { opened == parcel.plan }
  claim if Parcel.unpack(parcel.pack()) returns opened { opened == parcel }
}
