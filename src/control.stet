// Which bridge station has control.

pub type Station = center | port_wing | starboard_wing

pub type Control { pub readonly holder: Station }

pub fn Control.new() -> Control { Control { holder: :center } }
