// Text that's kept in the browser, or until a reload if the browser refuses it.
var unsaved = Map<Text, Text?>()

pub live has_unsaved = @unsaved.any((_, text) => text is not none)

pub fn get(key: Str) -> Text? { @unsaved.get(key) else Storage.get(:local, key) }

// Pass none to remove the key.
pub fn set(key: Str, text: Text?) {
  if Storage.set(:local, key, text) { _ = @unsaved.swap_remove(key) } else { @unsaved[key] = text }
}

// What follows the prefix in each key that has it. A key that has been removed may be among them.
pub fn names_under(prefix: Str) -> List<Text> {
  var names = Set<Text>()
  for key in @unsaved.keys() + Storage.keys(:local) {
    if key.strip_prefix(prefix) is some(name) { names.add(name) }
  }

  names.keys()
}
