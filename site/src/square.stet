// A cell's shape, which its face and every outline of it share.

pub view Square(...rect) {
  // It's centered on the origin, and leaves a gap of 12 between neighbors for the glass.
  <rect x="-44" y="-44" width="88" height="88" rx="11" .../>
}
