// The carrier's route: five streets, each harder than the last.

// Each household differs from one of its neighbors in up to `changes` features, so fewer changes
// make them harder to tell apart. `hints` is the length of label to aim for.
// `gossip_pairs` is how many pairs of parcels only their gossip tells apart.
pub table Level | title: Str | doors: Size | changes: Int | hints: Int | may_deny: Bool
    | gossip_pairs: Size | dark_houses: Size | par_seconds: Int {
  mildew_mews      | "Mildew Mews"      | 3 | 12 | 1 | false | 0 | 0 | 75
  gristle_lane     | "Gristle Lane"     | 4 | 4  | 2 | false | 0 | 0 | 120
  howling_row      | "Howling Row"      | 4 | 3  | 2 | true  | 1 | 0 | 130
  crooked_crescent | "Crooked Crescent" | 5 | 3  | 3 | true  | 0 | 2 | 170
  dead_end         | "The Dead End"     | 6 | 2  | 4 | true  | 2 | 3 | 220
}

pub fn Level.next(self) -> Level? { Level.all.get(Int(self) + 1) }
