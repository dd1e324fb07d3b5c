// How the person has chosen to watch.

const slow_speed = 0.25

pub var shows_air = false
pub var is_slow = false
pub var is_helping = false

// Someone who has asked for less motion starts the show themselves.
pub var is_paused = Window.matches_media("(prefers-reduced-motion: reduce)")

pub live speed = if @is_paused { 0.0 } else if @is_slow { slow_speed } else { 1.0 }

pub fn toggle_air() { @shows_air = not @shows_air }
pub fn toggle_slow() { @is_slow = not @is_slow }
pub fn toggle_pause() { @is_paused = not @is_paused }
pub fn toggle_help() { @is_helping = not @is_helping }

pub fn resume() { @is_paused = false }
