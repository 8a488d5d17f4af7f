// Roughly how much memory things take. A rebuild and a reply's disagreements are each held to a
// `max_bytes` by these estimates, so changing one moves the byte at which a call fails.

import ./values { Path, Ref }

pub const default_max_bytes = 1 << 30
pub const bytes_per_value = 128
const bytes_per_name = 48

pub fn ref_bytes(ref: Ref) -> Int { bytes_per_value + ref.type_name.size + ref.id.size }

pub fn member_bytes(name: Str) -> Int { bytes_per_value + name.size }

pub fn name_bytes(name: Str) -> Int { bytes_per_name + name.size }

pub fn path_bytes(path: Path) -> Int { bytes_per_value + path.sum(name => name_bytes(name)) }
