// What a handle has to have in common with a parameter: its name, frequency and kind of item.
//
// They're spelled out as one run of bytes, so that a set makes one comparison and narrowing a
// handle makes one copy, however many fields there are. A hash would let two parameters collide.
import ./device { Frequency, Shape }
import ./layout { Field }

// The kind of item that a parameter has. A single value and an array of its shape have the same.
pub spec type Item = plain(Shape) | record([Field])
pub spec data Meaning { name: Str, frequency: Frequency, item: Item }

pub type Signature { bytes: List<u8>, pub readonly meaning: ProofOnly<Meaning> }
  claim @bytes == spelling(@meaning)

// UTF-8 never has this byte, so no name can be taken for the start of a field.
const field_mark: u8 = 0xff

// This stands where a plain item has its shape.
const record_mark: u8 = 0xfe

pub fn Signature.of_shape(name: Str, frequency: Frequency, shape: Shape) -> Signature {
  claim result.meaning == Meaning { name, frequency, item: :plain(shape) }

  var bytes: List<u8> = [u8(Int(frequency)), u8(Int(shape))]
  bytes.extend(name)
  Signature { bytes, meaning: proof_only(Meaning { name, frequency, item: :plain(shape) }) }
}

pub fn Signature.of_record(name: Str, frequency: Frequency, fields: [Field]) -> Signature {
  claim result.meaning == Meaning { name, frequency, item: :record(fields) }

  var bytes: List<u8> = [u8(Int(frequency)), record_mark]
  bytes.extend(name)
  for (field, shape) in fields {
    bytes.push(field_mark)
    bytes.push(u8(Int(shape)))
    bytes.extend(field)
  }

  Signature { bytes, meaning: proof_only(Meaning { name, frequency, item: :record(fields) }) }
}

// Two signatures are equal exactly when they mean the same, whatever characters their names have.
pub Signature is Equal {
  fn equals(self, other: Signature) -> Bool {
    claim result == (@meaning == other.meaning)

    proof spelling_is_exact(@meaning, other.meaning)
    @bytes == other.bytes
  }
}

spec fn spelling(meaning: Meaning) -> [u8] {
  Meaning { name, frequency, item } = meaning
  match item {
    :plain(shape) => [u8(Int(frequency)), u8(Int(shape))] + name.bytes
    :record(fields) => with_fields([u8(Int(frequency)), record_mark] + name.bytes, fields)
  }
}

spec fn with_fields(start: [u8], fields: [Field]) -> [u8] {
  claim start.is_prefix_of(result)

  (name, shape) = fields.last() else return start
  with_fields(start, fields[..fields.size - 1]) + [field_mark, u8(Int(shape))] + name.bytes
}

proof fn spelling_is_exact(a: Meaning, b: Meaning) {
  claim (spelling(a) == spelling(b)) == (a == b)

  if a.item is :record(a_fields) and b.item is :record(b_fields) and spelling(a) == spelling(b) {
    has_no_mark(a.name)
    has_no_mark(b.name)
    fields_are_exact(
      [u8(Int(a.frequency)), record_mark] + a.name.bytes,
      a_fields,
      [u8(Int(b.frequency)), record_mark] + b.name.bytes,
      b_fields,
    )
  }
}

proof fn has_no_mark(name: [u8]) {
  require is_utf8(name)
  claim every byte in name { byte != field_mark }
  decreases name.size

  if name.size == 0 { return }
  has_no_mark(name[utf8_width(name[0])..])
}

// The last field begins at the last mark, so the fields can be read back one by one from the end.
proof fn fields_are_exact(a_start: [u8], a: [Field], b_start: [u8], b: [Field]) {
  require not a_start.has(field_mark), not b_start.has(field_mark)
  require with_fields(a_start, a) == with_fields(b_start, b)
  claim a_start == b_start and a == b

  (a_earlier, b_earlier) = (a[..max(a.size - 1, 0)], b[..max(b.size - 1, 0)])
  if a.last() is some((a_name, _)) and b.last() is some((b_name, _)) {
    has_no_mark(a_name)
    has_no_mark(b_name)
    fields_are_exact(a_start, a_earlier, b_start, b_earlier)
  }
}
