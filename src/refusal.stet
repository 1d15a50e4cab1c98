// Why a player's command wasn't carried out, in words for that player.
pub data Refusal { reason: Text }

pub fn Refusal.line(self) -> Text { "! {@reason}" }
