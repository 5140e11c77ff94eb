// The whole simulated ship, and what the consoles may ask of it.
import ./control { Control }

pub type Command = status

pub type Ship { pub readonly control: Control }

pub fn Ship.new() -> Ship { Ship { control: Control() } }
