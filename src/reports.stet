// The lines that each command replies with.
import ./collector { Inbox }
import ./state { database }

pub fn status() -> List<Text> {
  collector.Counts { received, saved, malformed, dropped } = Inbox.counts()
  ["received={received} saved={saved} malformed={malformed} dropped={dropped}"]
}

pub fn boards() -> List<Text> {
  database.state().boards.all().map(row => "{row.key()} {row.value().firmware}")
}
