// This tab's version of a saved value, which it shows for as long as that can't be saved.
import json { Json }
import storage

// `saved` is the slot under `key`, which reads by `from_text`. The caller makes it, since Stet only
// checks a saved type against old data where its slot's key is a constant.
pub helper draft_of<T: Json + Copy + Owned>(
  saved: storage.slot<T>,
  key: Str,
  from_text: fn(Str) -> T?,
  matches: fn(T, T) -> Bool,
) {
  // A slot whose save has failed stops hearing other tabs. So this one does all the writing, and
  // `saved` always has what was last saved, by any tab.
  live writer = storage.slot(key, saved.value, from_text: from_text, shows_notice: false)

  pub var unsaved: T? = none
  pub live is_unsaved = @unsaved is not none

  pub fn set(take value: T) { @unsaved = value }

  pub fn drop() { @unsaved = none }

  // Returns true if there was something unsaved, and now there isn't.
  pub fn try_to_save() -> Bool {
    value = @unsaved else return false
    @writer.set(value)

    // If a write fails, but what's saved says the same already, then nothing is unsaved.
    if @writer.has_failed and not matches(value, saved.value) { return false }
    @unsaved = none
    saved.read_again()
    true
  }
}
