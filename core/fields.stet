// One integer of an object's state, and the code that stands for a change to it.

must not panic

pub type Width = Int where 1 <= it <= 64

// A reference holds the id of another object, or `no_object`.
pub type Role = unsigned | signed | reference

export const no_object = 0

// Values are Ints, so only a signed field has room for all 64 bits.
pub data Field { role: Role, width: Width } where role == :signed or width < 64

pub inline fn Field.holds(self, value: Int) -> Bool {
  claim if @role == :signed {
    result == (-(1 << (@width - 1)) <= value < 1 << (@width - 1))
  } else {
    result == (0 <= value < 1 << @width)
  }

  @wrap(value) == value
}

// Whether there's a value for each field, and each is in its field's range.
pub spec fn all_fit(fields: [Field], values: [Int]) -> Bool {
  values.size == fields.size and every i in 0..fields.size { fields[i].holds(values[i]) }
}

// Returns the code for a change of value. The differences 0, -1, 1, -2, 2… have the codes
// 0, 1, 2, 3, 4… They wrap at the field's width, so an angle that passes zero has a small code too.
pub inline fn Field.to_code(self, before: Int, after: Int) -> u64 {
  claim result.bit_width() <= @width

  difference = sign_extend(after -% before, @width)
  (u64.wrap(difference) <<% 1) ^ u64.wrap(difference >> 63)
}

// Returns the value that a code leads to.
pub inline fn Field.from_code(self, before: Int, code: u64) -> Int {
  @wrap(before +% Int.wrap((code >> 1) ^ (u64(0) -% (code & 1))))
}

pub proof fn a_code_restores_its_value(field: Field, before: Int, after: Int) {
  require field.holds(after)

  claim field.from_code(before, field.to_code(before, after)) == after
}

pub proof fn no_code_leaves_the_range(field: Field, before: Int, code: u64) {
  claim field.holds(field.from_code(before, code))
}

// Returns the value in the field's range that has the same low bits.
inline fn Field.wrap(self, value: Int) -> Int {
  if @role == :signed { sign_extend(value, @width) } else { zero_extend(value, @width) }
}

inline fn sign_extend(value: Int, width: Width) -> Int { (value <<% (64 - width)) >> (64 - width) }

inline fn zero_extend(value: Int, width: Width) -> Int {
  Int.wrap(u64.wrap(value) & (u64.max_value() >> (64 - width)))
}
