// The colors of the card's print. The figures' own are in figure.stet.

pub const ink = "#2c3644"
pub const pale_ink = "#5a6675"  // For the small print, such as beats and notes.
