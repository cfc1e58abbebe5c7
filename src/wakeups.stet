// What tasks wait on. A wake only says that it's worth asking the relay again.
import tasks
import ./message { Word }

const node_news = tasks.Notify.new()
const session_changes = tasks.Notify.new()

// Woken when the run moves on, for controllers that are waiting.
pub const run_changed = tasks.Notify.new()

// Woken when `has_news` may have become true for this node.
pub fn news_for(name: Word) -> tasks.Notify { node_news.derive_from_text(name) }

// Woken when the session with this number gets its turn, or stops being current.
pub fn change_for(number: Int) -> tasks.Notify { session_changes.derive(number) }
