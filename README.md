# Ship Thruster Console

A simulated cruise ship for docking practice, which training consoles talk to over UDP.
