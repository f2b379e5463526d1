// The colors by which tests tell people apart in a picture. They're written out here, and not taken
// from draw/figure.stet, so that a test notices if a coat changes.
pub const your_yellow = (0xe0, 0xb2, 0x3c)
pub const wren_pink = (0xc4, 0x53, 0x6a)
pub const otto_green = (0x3f, 0x8a, 0x6a)
pub const pike_gray = (0x8c, 0x85, 0x77)
pub const spouse_blue = (0x3d, 0x74, 0xb0)
pub const nell_purple = (0x86, 0x63, 0xb5)
