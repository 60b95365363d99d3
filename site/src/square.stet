// A cell's shape, which its face and every outline of it share.

// It's centered on the origin, and leaves a gap of 12 between neighbors for the glass.
pub view Square(...rect) {
  <rect x="-44" y="-44" width="88" height="88" rx="11" .../>
}
