// What happens when something won't fit in the numbers that are kept for it.

// It takes about 2^31 different names, uses or words to get here, which is many gigabytes of text.
pub fn too_large() -> never { panic("the project, a list or a phrase is too large") }

pub fn total_size(sizes: [Size]) -> Size { Size.of(sizes.sum(size => i128(size))) else too_large() }
