// How the person has chosen to watch.

pub var shows_air = false

pub fn toggle_air() { @shows_air = not @shows_air }
