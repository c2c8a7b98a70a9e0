// The guests who are checked in, their tips, and the news that each has yet to be sent.
import shared_state { Table, Tx, Visitor }
import tasks
import ./names { Name }

// A guest who falls further behind than this misses news, but keeps their place in the game.
const max_news_size = 16 << 10
const news_added = tasks.Notify.new()

type Guest { tips: Int = 0, news: Text = "", has_missed_news: Bool = false }

pub type Guests { rows: Table<Name, Guest> = Table() }

pub fn Guests.new() -> Guests { Guests {} }

pub fn Guests.visit_tables(edit self, edit visitor: Visitor) { @rows.visit(edit visitor) }

// Returns false if the name is taken.
pub fn Guests.check_in(edit self, name: Name) -> Bool {
  claim @has_same_earnings(old self)

  if @rows.has(name) { return false }
  @rows.put(name, Guest {})
  true
}

pub fn Guests.check_out(edit self, name: Name) { @rows.remove(name) }

pub spec fn Guests.has(self, name: Name) -> Bool { @rows.has(name) }

pub fn Guests.names(self) -> List<Name> { @rows.keys().sorted() }

pub fn Guests.tips(self, name: Name) -> Int { @rows.at(name).tips }

pub fn Guests.tip(edit self, name: Name, dollars: Int) {
  claim every other: Name {
    @earnings(other) == (old self).earnings(other) + if other == name { dollars } else { 0 }
  }

  @rows.at_to_edit(name).tips += dollars
}

// Someone who isn't checked in has none.
pub spec fn Guests.earnings(self, name: Name) -> Int { @rows.get(name)?.tips else 0 }

pub spec fn Guests.has_same_earnings(self, other: Guests) -> Bool {
  every name: Name { @earnings(name) == other.earnings(name) }
}

// This is woken whenever the guest has news.
pub fn bell(name: Name) -> tasks.Notify { news_added.derive_from_text(name) }

pub fn Guests.tell(edit self, edit tx: Tx, name: Name, line: Str) {
  claim @has_same_earnings(old self)

  if @rows.at(name).has_missed_news { return }
  edit guest = @rows.at_to_edit(name)
  guest.has_missed_news = guest.news.size + line.size > max_news_size
  guest.news.add(if guest.has_missed_news { "* You missed some news.\n" } else { "* {line}\n" })
  tx.wake_all(bell(name))
}

pub fn Guests.tell_others(edit self, edit tx: Tx, speaker: Name, line: Str) {
  claim @has_same_earnings(old self)

  for name in @rows.keys() {
    if name != speaker { @tell(edit tx, name, line) }
  }
}

pub fn Guests.has_news(self, name: Name) -> Bool { not @rows.at(name).news.is_empty() }

pub fn Guests.take_news(edit self, name: Name) -> Text {
  claim @has_same_earnings(old self)

  edit guest = @rows.at_to_edit(name)
  guest.has_missed_news = false
  replace(edit guest.news, "")
}
