// What the notice of a damaged save has to tell. It stays until it's dismissed, by its button or by
// a real move, even if the save has been replaced by then.
import ./saves { Save }

// The saves whose wins have started afresh.
pub var lost = Set<Save>()

pub fn look_at(save: Save) {
  if saves.has_started_afresh(save) { @lost.add(save) }
}

pub fn dismiss_notice() { @lost.clear() }

task look_at_first_saves {
  for save in Save.all { look_at(save) }
}
