// A way of writing to the browser's storage, for texts of which only the latest is any good.
import page

// If the new text won't go in, the old is removed, so that it can't come back as the latest.
pub fn store_or_remove(area: page.StorageArea, key: Str, text: Str) -> Bool {
  is_stored = Storage.set(area, key, text)
  if not is_stored { _ = Storage.set(area, key, none) }
  is_stored
}
