// What the prelude's lists lack.

// The numbers from 0 up to `size`, without it.
pub fn range_of(size: Size) -> List<Size> { List.filled_by(size, i => i) }
