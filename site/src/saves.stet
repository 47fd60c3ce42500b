// The player's progress as the browser keeps it, and what's done with a save that can't be read.
// Nothing else can write it, so every write starts from the newest that any tab has made.
import storage
import ./attempt { Attempt }
import ./history
import ./progress { CourtId, Progress }

const storage_key = "progress"

live saved = storage.slot(storage_key, Progress(), on.outside_change: history.forget_if_stale())
pub live progress = @saved.value
var last_set_aside: Text? = none
pub var shows_unreadable_notice = false

// Saves the attempt that `choose` gives, if any, and says whether there was one. By the time that
// it's asked, `progress` and all that's worked out from it are up to date.
pub fn store(id: CourtId, choose: fn() -> Attempt?) -> Bool {
  catch_up()
  attempt = choose() else return false
  @saved.change(it => {
    it.note_opened(id)
    it.store(id, attempt)
  })

  true
}

pub fn note_opened(id: CourtId) {
  catch_up()
  @saved.change(it => it.note_opened(id))
}

// A tab can miss another's save, so this comes before anything that would replace it.
fn catch_up() {
  @saved.read_again()
  if @saved.is_unreadable { set_aside_unreadable_save() }
}

task watch_for_unreadable_save {
  run while @saved.is_unreadable

  set_aside_unreadable_save()
}

fn set_aside_unreadable_save() {
  text = Storage.get(:local, storage_key)
  if text == @last_set_aside { return }
  @last_set_aside = text

  // The slot makes this copy too, but not until the next save. If there's no room for it, the slot
  // leaves the text where it is.
  _ = Storage.set(:local, "{storage_key}.unread", text)
  @shows_unreadable_notice = true
}

pub fn dismiss_unreadable_notice() { @shows_unreadable_notice = false }
