// The styles that the screens share. Color never carries a meaning by itself, so NO_COLOR works.
import extra/tui { Style }

pub const plain = Style {}
pub const strong = Style { bold: true }
pub const faint = Style { dim: true }
pub const heading = Style { color: :green, bold: true }
pub const good = Style { color: :green }
pub const bad = Style { color: :red }
pub const measure = Style { color: :cyan }
pub const warning = Style { color: :red, bold: true }
