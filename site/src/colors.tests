// The colors that tests look for in the drawings. They're written out, so that a slip in
// drawing/paint.stet is caught.
import test_tabs { TestColor }

pub const cream = TestColor { r: 255, g: 243, b: 220, a: 255 }
pub const gold = TestColor { r: 255, g: 209, b: 102, a: 255 }
pub const gray = TestColor { r: 141, g: 135, b: 171, a: 255 }
pub const mint = TestColor { r: 79, g: 227, b: 193, a: 255 }
pub const night = TestColor { r: 23, g: 18, b: 58, a: 255 }
pub const pink = TestColor { r: 255, g: 122, b: 138, a: 255 }
pub const red = TestColor { r: 240, g: 67, b: 90, a: 255 }
pub const timber = TestColor { r: 185, g: 138, b: 106, a: 255 }
pub const violet = TestColor { r: 84, g: 72, b: 143, a: 255 }
pub const white = TestColor { r: 255, g: 255, b: 255, a: 255 }
