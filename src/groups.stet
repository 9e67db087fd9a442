// A group is 16 pixels of a row, which are painted side by side.

import ./color { lanes }

// Replaces the group at the start of `out` with what `painted` makes of it. If `out` ends sooner,
// the group is padded with zeros, and what's painted over those is dropped.
pub inline fn repaint_group(edit out: [u32], painted: fn([u32; lanes]) -> [u32; lanes]) {
  // A whole group has its own branch for speed, since it can be loaded and stored as a vector.
  if out.size >= lanes {
    var group = [u32(0); lanes]
    for k in 0..lanes { group[k] = out[k] }
    group = painted(group)
    for k in 0..lanes { out[k] = group[k] }
  } else {
    var last = [u32(0); lanes]
    last[..out.size].copy_from(out)
    last = painted(last)
    out.copy_from(last[..out.size])
  }
}
