// The album, which the browser keeps, and Recent, which lasts until a reload.
//
// Each pattern in the album is stored by itself, with its code in the key and its rank as the
// value. So keeping or removing one is a single write that touches no other, whatever another tab
// is doing, and no pattern can be there twice.
import page
import storage
import widgets/toasts
import ./entries { Entry, first_rank }
import ./pattern { Pattern }
import ./recent { Recent }

// This area outlasts a browser that's killed, where :local could lose its last minute.
const area = page.StorageArea.unsent
const prefix = "album/"

pub var entries = stored_entries()
pub var recent = Recent()

live other_tabs = storage.watch(prefix, on.outside_change: refresh())

pub fn refresh() { @entries = stored_entries() }

fn stored_entries() -> List<Entry> {
  Storage.keys(area)
    .filter_map(key => Entry.read(try key.strip_prefix(prefix), try Storage.get(area, key)))
    .sorted_by(entry => -entry.rank)
}

fn key_of(pattern: Pattern) -> Text { prefix + pattern.code() }

fn has(pattern: Pattern) -> Bool { Storage.get(area, key_of(pattern)) is not none }

pub fn add_to_recent_unless_kept(pattern: Pattern) {
  if not has(pattern) { @recent.add(pattern) }
}

type Button = keep | put_back
type Outcome = kept | moved | not_moved | no_room | not_stored

table message_of(button: Button, outcome: Outcome) -> Str {
  _         | :kept       => "Kept. It's first in your album."
  _         | :moved      => "Kept already. It's now first in your album."
  _         | :not_moved  => "Kept already, but this browser wouldn't move it to the front."
  :keep     | :no_room    => "Your album is full, so this wasn't kept. Remove a pattern to make room."
  :keep     | :not_stored => "This browser wouldn't store the pattern, so it wasn't kept."
  :put_back | :no_room    => "Your album is full, so this is first in Recent instead."
  :put_back | :not_stored => "This browser wouldn't store the pattern, so it's first in Recent instead."
}

pub fn keep(pattern: Pattern) {
  // Keeping writes only this pattern's own entry, and removes nothing.
  claim before Storage.set(_, key, value) { key == key_of(pattern) and value is not none }

  toasts.show(message_of(:keep, put_first(pattern)))
  refresh()
}

// This reads the storage again, since a tab that was asleep may not have heard another's writes.
fn put_first(pattern: Pattern) -> Outcome {
  rank = first_rank(stored_entries(), pattern.code()) else return :no_room
  was_kept = has(pattern)
  if Storage.set(area, key_of(pattern), "{rank}") {
    if was_kept { :moved } else { :kept }
  } else {
    if was_kept { :not_moved } else { :not_stored }
  }
}

fn erase(pattern: Pattern) -> Bool { Storage.set(area, key_of(pattern), none) }

pub fn remove(pattern: Pattern) {
  is_removed = erase(pattern)
  refresh()
  if is_removed { offer_back(pattern) } else { toasts.show("This browser wouldn't remove it.") }
}

action offer_back(pattern: Pattern) {
  restart if running

  if await toasts.show_with_button("Removed.", "Put it back") { put_back(pattern) }
}

fn put_back(pattern: Pattern) {
  // The pattern is stored, or is found in the album, or is added to Recent.
  claim (any Storage.set(_, key, value) returned true {
    key == key_of(pattern) and value is not none
  })
    or has(pattern) returned true
    or Recent.add(_, pattern) called

  // Like Keep, it writes only this pattern's own entry, and removes nothing.
  claim before Storage.set(_, key, value) { key == key_of(pattern) and value is not none }

  toasts.show(message_of(:put_back, put_first(pattern)))
  refresh()
  add_to_recent_unless_kept(pattern)
}
