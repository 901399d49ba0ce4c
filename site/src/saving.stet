// Keeps the player's progress in the browser, and the same in every tab.
import storage
import ./rules/progress { Progress }
import ./rules/saved_formats { OlderProgress, key_prefix, older_key }

live older = storage.slot(
  older_key,
  OlderProgress {},
  from_text: OlderProgress.from_text,
  on.outside_change: catch_up(),
)

live other_tabs = storage.watch(key_prefix, on.outside_change: catch_up())

pub var kept = load()
var is_warning = false

pub fn change(make_change: fn(edit Progress)) {
  // This tab may have slept through another's save.
  @older.read_again()
  catch_up()
  make_change(edit @kept)
  write(@kept)
  catch_up()
  @is_warning = not @kept.unsaved.is_empty()
}

fn load() -> Progress { Progress(@older.value, read_all()) }

fn catch_up() { @kept.catch_up(@older.value, read_all()) }

fn read_all() -> Map<Text, Text> {
  var stored = Map<Text, Text>()
  for key in Storage.keys(:local).filter(name => name.starts_with(key_prefix)) {
    if Storage.get(:local, key) is some(text) { stored[key] = text }
  }

  stored
}

// What the browser refuses stays unsaved, and is tried again at the next change.
fn write(changed: Progress) {
  claim before Storage.set(_, key, text) {
    changed.unsaved.has(key) and changed.unsaved.get(key) == text
  }

  for key, text in changed.unsaved { _ = Storage.set(:local, key, text) }
}

pub view UnsavedWarning() {
  if @is_warning {
    <p class="alert danger" id="unsaved" role="alert">
      "Your changes couldn't be saved on this device."
      <button class="small" on.click={@is_warning = false}>"Dismiss"</button>
    </p>
  }
}
