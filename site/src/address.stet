// The town that the page's address gives. One such as /?town=7 always opens on the same households.
import router

pub var town = read_town()
pub live is_town_unknown = @town is none and router.query("town") is not none

fn read_town() -> Int? { Int(try u32.of(try router.query("town")?.to_int())) }
