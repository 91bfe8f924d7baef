// The canvas's colors, which match those in style.css.

pub const sky = "#0a0d1f"
pub const bezel = "#1a2040"
pub const faint = "#4a5386"
pub const muted = "#a3abd4"
pub const moonlight = "#f4f6ff"
pub const gold = "#ffd48a"
pub const skyline = "#6f6cc4"
pub const chance = "#6fd3cf"
pub const change = "#8dff7a"
