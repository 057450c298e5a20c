// The colors that the screens share. Nothing is told by color alone.
import extra/tui { Style }

pub const plain = Style {}
pub const strong = Style { bold: true }
pub const muted = Style { dim: true }
pub const line = Style { color: :cyan }
pub const faint_line = Style { color: :cyan, dim: true }
pub const her_bell = Style { color: :cyan, bold: true }
pub const right = Style { color: :green }
pub const wrong = Style { color: :red, bold: true }
pub const mistimed = Style { color: :yellow, bold: true }
pub const call = Style { color: :magenta, bold: true }
pub const shout = Style { ..call, reverse: true }
