// Posts drawn moves, undos and crossings at a few times, so that many are late and many tie. What
// the routes say is checked against a plain model, which replays the whole station from the start
// and uses none of the server's code.
import json
import random
import server/scenarios { Reply }
import ./scenes {
  add_paddock_and_platform, ago, column, manager, TestCrossing, TestPlatform, undo, with_server,
  worker,
}

with scenarios

const paddocks: List<Text> = ["east", "north", "south"]
const tags: List<Text> = ["A", "B", "C", "D", "E"]

// These are so long ago that every animal on the station is either overdue or unknown.
fn time_of(hour: Int) -> Moment { ago(200h) + 1h * hour }

// `to` is none for a sale.
type What = crossing(tag: Text, paddock: Text) | named(List<Text>, to: Text?) | mob(Text, to: Text?)

// `id` is what the server called a move.
data Post { hour: Int, what: What, id: Text = "" }

data Entry { paddock: Text?, moves: List<Text> = [] }

// The books on each animal, given the accepted posts in the order that they came.
fn replay(posts: [Post]) -> Map<Text, Entry> {
  var books = Map<Text, Entry>()
  in_order = posts.sorted_by(post => {
    if post.what is :crossing(_, paddock) { (post.hour, 0, paddock) } else { (post.hour, 1, "") }
  })

  for post in in_order {
    (taken, to) = match post.what {
      :crossing(tag, paddock) => {
        if not books.has(tag) { books[tag] = Entry { paddock } }
        continue
      }
      :named(listed, to) => (listed, to)
      :mob(from, to) => (books.keys().filter(tag => books.get(tag)?.paddock == from), to)
    }

    for tag in taken {
      books[tag] = Entry { paddock: to, moves: (books.get(tag)?.moves else []) + [post.id] }
    }
  }

  books
}

fn any_of(names: [Text], edit rng: random.Rng) -> Text { names[rng.below(names.size)] }

fn draw(hour: Int, edit rng: random.Rng) -> Post {
  (tag, paddock) = (any_of(tags, edit rng), any_of(paddocks, edit rng))
  to = if rng.below(5) == 0 { none } else { some(any_of(paddocks, edit rng)) }
  what: What = match rng.below(4) {
    0 => :crossing(tag, paddock)
    1 => :named(Set.of([tag, any_of(tags, edit rng)]).keys(), to)
    else => :mob(paddock, to)
  }

  Post { hour, what }
}

fn with_station(scene: fn(Map<Text, TestPlatform>)) {
  with_server(() => {
    scene(Map.of(paddocks, name => (name, add_paddock_and_platform(name))))
  })
}

fn send(post: Post, platforms: Map<Text, TestPlatform>) -> Reply {
  at = time_of(post.hour)
  (body, to) = match post.what {
    :crossing(tag, paddock) => {
      platform = platforms.get(paddock) else panic("each paddock has one")
      return platform.report(at, at, [TestCrossing { tag, at, kg: 300.0 }])
    }
    :named(listed, to) => (json.object().put("tags", listed), to)
    :mob(from, to) => (json.object().put("from", from), to)
  }

  sent = if to is some(paddock) { body.put("to", paddock) } else { body.put("left", "sold") }
  worker().post("/moves", sent.put("at", at).finish())
}

// What the server shows of an animal, or none if it doesn't know of it.
fn shown(tag: Str) -> Entry? {
  reply = worker().get("/animals/{tag}")
  if reply.status() == 404 { return none }
  paddock = if reply.json_at("paddock") == "null" { none } else { some(reply.text_at("paddock")) }
  Entry { paddock, moves: column(reply, "moves", "id") }
}

// Each listed animal's tag and paddock, in order of tag.
fn placed(path: Str, lists: [Str]) -> List<Text> {
  reply = manager().get(path)
  lists
    .flat_map(list => List.filled_by(reply.int_at("{list}.size"), index => {
      "{reply.text_at("{list}.{index}.tag")} {reply.text_at("{list}.{index}.paddock")}"
    }))
    .sorted()
}

fn expect_books(books: Map<Text, Entry>) {
  for tag in tags { expect shown(tag) == books.get(tag) }
  herd = tags.filter_map(tag => "{tag} {try books.get(tag)?.paddock}")
  expect placed("/animals", ["animals"]) == herd
  expect placed("/sale-dates?sale_kg=450", ["animals"]) == herd
  expect placed("/overdue", ["overdue", "unknown"]) == herd
}

// A grazing starts when a paddock is stocked, and ends when it's emptied.
fn expect_grazings(posts: [Post], hours: Int) {
  reply = manager().get("/grazings")
  books = List.filled_by(hours, hour => replay(posts.filter(post => post.hour <= hour)))
  for number, paddock in paddocks {
    var changes = List<Text>()
    for hour in 0..hours {
      is_stocked = books[hour].any((_, entry) => entry.paddock == paddock)
      if is_stocked != (changes.size % 2 == 1) { changes.push(json.encode(time_of(hour))) }
    }

    if changes.size % 2 == 1 { changes.push("null") }
    path = "paddocks.{number}.grazings"
    shown_times = List.filled_by(2 * reply.int_at("{path}.size"), index => {
      reply.json_at("{path}.{index / 2}.{if index % 2 == 0 { "start" } else { "end" }}")
    })

    expect shown_times == changes
  }
}

test "every route goes by the moves in order of time, whatever is late or undone" (seed: u32) {
  set_time_limit(5m)
  var rng = random.new(seed), posts = List<Post>(), undoable = List<Reply>()
  hours = 1 + rng.below(12)
  with_station(platforms => {
    for step in 1..=40 {
      if rng.below(6) == 0 and not undoable.is_empty() {
        moved = undoable.remove(rng.below(undoable.size))
        undo(moved)
        posts.retain(post => post.id != moved.text_at("id"))
      } else {
        post = draw(rng.below(hours), edit rng)
        reply = send(post, platforms)
        head = replay(posts + [post]).count((_, entry) => entry.moves.has(""))
        if post.what is :crossing(_, _) {
          expect reply.status() == 200
          posts.push(post)
        } else if head == 0 {
          expect reply.status() == 409 and reply.text_at("error") == "empty_paddock"
        } else {
          expect reply.int_at("head") == head
          posts.push(Post { ..post, id: reply.text_at("id") })
          undoable.push(reply)
        }
      }

      if step % 8 == 0 {
        expect_books(replay(posts))
        expect_grazings(posts, hours)
      }
    }
  })
}

// The books after these posts, with each move called by its hour.
fn books_after(posts: [Post]) -> List<Entry?> {
  var books = List<Entry?>()
  with_station(platforms => {
    var hours = Map<Text, Int>()
    for post in posts {
      // A lead steer keeps the move from being refused, whatever has arrived so far.
      if post.what is :mob(from, _) {
        _ = send(Post { ..post, what: :named(["LEAD"], from) }, platforms)
      }

      reply = send(post, platforms)
      expect reply.status() == if post.what is :crossing(_, _) { 200 } else { 201 }
      if reply.status() == 201 { hours[reply.text_at("id")] = post.hour }
    }

    books = tags.map(tag => shown(tag).map(entry => Entry {
      ..entry,
      moves: entry.moves.map(id => "{hours.get(id) else panic("it was posted")}"),
    }))
  })

  books
}

// This one doesn't rely on the model.
test "the order of arrival makes no difference to the books" (seed: u32) {
  set_time_limit(5m)
  var rng = random.new(seed)
  var posts = List.filled_by(25, hour => draw(hour, edit rng))
  as_it_happened = books_after(posts)
  rng.shuffle(edit posts)
  expect books_after(posts) == as_it_happened
}
