// The most bytes in a request's body, which is 256 KiB.
pub const limit = 262_144
