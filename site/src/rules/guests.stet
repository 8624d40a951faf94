// Who waits at the far platform.

// An outfit is named for its hat.
pub type Outfit = flat_cap | white_cap | stovepipe | peaked_cap | top_hat

// A shift draws from these by their positions, so a change here changes every shift.
pub table Guest | title: Str          | outfit: Outfit {
  lamplighter   | "The lamplighter"   | :flat_cap
  night_nurse   | "The night nurse"   | :white_cap
  chimney_sweep | "The chimney sweep" | :stovepipe
  sea_captain   | "The sea captain"   | :peaked_cap
  ringmaster    | "The ringmaster"    | :top_hat
  milkman       | "The milkman"       | :flat_cap
  midwife       | "The midwife"       | :white_cap
  undertaker    | "The undertaker"    | :stovepipe
  harbor_pilot  | "The harbor pilot"  | :peaked_cap
  conjurer      | "The conjurer"      | :top_hat
  bell_ringer   | "The bell ringer"   | :flat_cap
  matron        | "The matron"        | :white_cap
  coachman      | "The coachman"      | :stovepipe
  stationmaster | "The stationmaster" | :peaked_cap
  mayor         | "The mayor"         | :top_hat
}
