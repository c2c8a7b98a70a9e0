// The guests who are checked in, their tips, and the news that each has yet to be sent.
import shared_state { Table, Tx, Visitor }
import tasks
import ./names { Name }

// A guest who falls further behind than this on a topic misses the rest, but keeps their place.
const max_backlog_size = 16 << 10
const news_added = tasks.Notify.new()

table Topic | apology: Str {
  game      | "You missed some news."
  talk      | "You missed some talk."
}

// How much of a guest's news is on one topic.
type Backlog { size: Int = 0, has_overflowed: Bool = false }

// Both topics share `news`, which keeps them in order.
type Guest {
  tips: Int = 0,
  news: Text = "",
  game: Backlog = Backlog {},
  talk: Backlog = Backlog {},
}

fn Guest.backlog(self, topic: Topic) -> edit Backlog {
  match topic {
    :game => @game
    :talk => @talk
  }
}

pub type Guests { rows: Table<Name, Guest> = Table() }

pub fn Guests.new() -> Guests { Guests {} }

pub fn Guests.visit_tables(edit self, edit visitor: Visitor) { @rows.visit(edit visitor) }

// Returns false if the name is taken.
pub fn Guests.check_in(edit self, name: Name) -> Bool {
  claim @has_same_earnings(old self)

  if @rows.has(name) { return false }
  @rows.put(name, Guest {})
  true
}

pub fn Guests.check_out(edit self, name: Name) { @rows.remove(name) }

pub spec fn Guests.has(self, name: Name) -> Bool { @rows.has(name) }

pub fn Guests.names(self) -> List<Name> { @rows.keys().sorted() }

pub fn Guests.tips(self, name: Name) -> Int { @rows.at(name).tips }

pub fn Guests.tip(edit self, name: Name, dollars: Int) {
  claim @has_same_names(old self)
  claim every other: Name {
    @earnings(other) == (old self).earnings(other) + if other == name { dollars } else { 0 }
  }

  @rows.at_to_edit(name).tips += dollars
}

// Someone who isn't checked in has none.
pub spec fn Guests.earnings(self, name: Name) -> Int { @rows.get(name)?.tips else 0 }

pub spec fn Guests.has_same_earnings(self, other: Guests) -> Bool {
  every name: Name { @earnings(name) == other.earnings(name) }
}

pub spec fn Guests.has_same_names(self, other: Guests) -> Bool {
  every name: Name { @has(name) == other.has(name) }
}

// This is woken whenever the guest has news.
pub fn bell(name: Name) -> tasks.Notify { news_added.derive_from_text(name) }

// Queues news of the game for one guest. Speech and calls for a shove have to go by `post_talk`
// instead, or they could crowd this out.
pub fn Guests.post_game_news(edit self, edit tx: Tx, name: Name, line: Str) {
  claim @has_same_names(old self) and @has_same_earnings(old self)

  // Only other news of the game can crowd it out.
  claim if (old @rows).get(name) is some(was)
      and not was.game.has_overflowed
      and was.game.size + line.size <= 16 << 10 {
    @rows.get(name) is some(guest)
      and guest.news == was.news + "* {line}\n"
      and not guest.game.has_overflowed
  }

  @post(edit tx, name, :game, line)
}

// Queues talk for everyone but its speaker. It counts against a backlog of its own.
pub fn Guests.post_talk(edit self, edit tx: Tx, speaker: Name, line: Str) {
  claim @has_same_names(old self) and @has_same_earnings(old self)
  claim @has_only_heard_talk_since(old self)

  for name in @rows.keys() {
    if name != speaker { @post(edit tx, name, :talk, line) }
  }
}

// All that was waiting still is, and there's just as much room for news of the game.
pub spec fn Guests.has_only_heard_talk_since(self, before: Guests) -> Bool {
  every name: Name {
    if before.rows.get(name) is some(was) {
      @rows.get(name) is some(guest) and guest.game == was.game and guest.news.starts_with(was.news)
    }
  }
}

fn Guests.post(edit self, edit tx: Tx, name: Name, topic: Topic, line: Str) {
  claim @has_same_names(old self) and @has_same_earnings(old self)

  if @rows.at(name).backlog(topic).has_overflowed { return }
  edit guest = @rows.at_to_edit(name)
  edit backlog = guest.backlog(topic)
  backlog.has_overflowed = backlog.size > max_backlog_size - line.size
  entry = if backlog.has_overflowed { "* {topic.apology}\n" } else { "* {line}\n" }
  if not backlog.has_overflowed { backlog.size += entry.size }
  guest.news.add(entry)
  tx.wake_all(bell(name))
}

pub fn Guests.has_news(self, name: Name) -> Bool { not @rows.at(name).news.is_empty() }

pub fn Guests.take_news(edit self, name: Name) -> Text {
  claim @has_same_names(old self) and @has_same_earnings(old self)

  edit guest = @rows.at_to_edit(name)
  guest.game = Backlog {}
  guest.talk = Backlog {}
  replace(edit guest.news, "")
}
