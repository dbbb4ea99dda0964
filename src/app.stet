// What the program holds between keys.
import ./yoyo { Yoyo }

pub data App { yoyo: Yoyo, now: Int = 0 }

pub fn App.new() -> App { App { yoyo: Yoyo.perched_at(0, 0) } }
