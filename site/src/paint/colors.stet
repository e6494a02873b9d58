// The colors that several parts of the picture share.

pub const night = "#150a2b"
pub const iron = "#120d1f"
pub const cream = "#fff3d6"
pub const lamplight = "#ffd98a"

pub const purple = "#8f45e0"
pub const green = "#1fbf75"
pub const gold = "#ffc933"
pub const carnival: List<Str> = [purple, green, gold]
