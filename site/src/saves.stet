// The career and the duels, as the browser keeps them. app.stet claims that only `office.act` can
// save them.
import storage
import ./career { Career, loses_awards, read_career }
import ./damage
import ./desk { Desk }
import ./duels { Duels, loses_record, read_duels }
import ./office

// These are constants so that `stet check` can tell that the saved types are still read from them.
const career_key = "career"
const duels_key = "duels"

pub table Save | key: Str {
  career       | career_key
  duels        | duels_key
}

live career_slot =
  storage.slot(career_key, Career(), from_text: read_career, on.outside_change: receive(:career))

live duels_slot =
  storage.slot(duels_key, Duels(), from_text: read_duels, on.outside_change: receive(:duels))

pub live career = @career_slot.value
pub live duels = @duels_slot.value

// This runs when an open page takes a save that it didn't write, even in the middle of saving.
fn receive(save: Save) {
  office.clear_desk()
  damage.look_at(save)
}

// Whether the page has no wins from this save because it's damaged. A slot that already has a value
// keeps it in place of text that it can't read, and then nothing is lost.
pub fn has_started_afresh(save: Save) -> Bool {
  text = Storage.get(:local, save.key) else return false
  match save {
    :career => @career.awards.is_empty() and loses_awards(text)
    :duels => @duels.record.is_empty() and loses_record(text)
  }
}

// Saves what a step has changed. If another tab has got there first, the change was meant for a
// game that's gone. So it's dropped, the page takes that tab's save, and this returns false.
pub fn save_changes(was: Desk, now: Desk) -> Bool {
  if now.career != was.career { save_career(was.career, now.career) }
  if now.duels != was.duels { save_duels(was.duels, now.duels) }
  @career == now.career and @duels == now.duels
}

fn save_career(was: Career, now: Career) {
  @career_slot.change(it => if it == was { it = copy now })
}

fn save_duels(was: Duels, now: Duels) {
  @duels_slot.change(it => if it == was { it = copy now })
}
