// The requests that an office goes through after a restart, in the order of their turns.
//
// It's a queue that can also send any number of requests to the back at once. For that it keeps
// them in a balanced tree (a treap), whose links let it find one again without a search.
import splitmix
import ./office { Request }

// Requests are numbered as they enter the tree.
type Id = Size

data Entry { id: Id, request: Request }

type Tree = empty | node(Node)

type Node { before: Tree, entry: Entry, after: Tree, size: Size }
  claim @size == @before.size() + 1 + @after.size()

// An entry's parent in the tree, and how many places after it the entry is. The root's is stale.
data Link { parent: Id, offset: Int }

pub type Outbox {
  tree: Tree = :empty,
  tail: Deque<Request> = Deque(),  // comes after the tree, and is all there is until a rotation
  links: List<Link> = [],          // by id
  ids: Map<Request, Id> = Map(),   // of those in the tree
}

pub spec fn Outbox.items(self) -> [Request] { @tree.items() + @tail.items() }
pub spec fn Outbox.has(self, request: Request) -> Bool { @items().has(request) }

pub fn Outbox.new() -> Outbox { Outbox {} }

pub fn Outbox.size(self) -> Size {
  claim result == @items().size

  @tree.size() + @tail.size
}

pub fn Outbox.first(self) -> Request {
  claim @items().first() == result

  if @tree is :empty { @tail[0] } else { @tree.entry_at(0).request }
}

pub fn Outbox.push_back(edit self, take request: Request) {
  claim @items() == (old self).items() + [request]

  @tail.push_back(request)
}

pub fn Outbox.pop_front(edit self) {
  require @size() > 0
  claim @items() == (old self).items()[1..]

  if @tree is :empty {
    @tail.pop_front()
  } else {
    @ids.swap_remove(@first())
    @tree = split(replace(edit @tree, :empty), 1, edit @links).1
  }
}

// Moves the first `count` requests to the back.
pub fn Outbox.rotate(edit self, count: Size) {
  require count <= @size()
  claim @items() == (old self).items()[count..] + (old self).items()[..count]

  @move_tail_to_tree()
  (front, rest) = split(replace(edit @tree, :empty), count, edit @links)
  @tree = join(rest, front, edit @links)
}

// How many requests come before this one. Returns none unless it has been in the outbox since the
// last rotation.
pub fn Outbox.position(self, request: Request) -> Size? {
  id = try @ids.get(request)
  :node(root) = @tree else panic("a request with an id is in the tree")
  var position: Int = root.before.size(), ancestor = id
  for _ in 0..root.size {
    if ancestor == root.entry.id { return position }
    position += @links[ancestor].offset
    ancestor = @links[ancestor].parent
  }

  panic("the links lead to the root")
}

fn Outbox.move_tail_to_tree(edit self) {
  claim @tree.items() == (old self).items() and @tail.is_empty()

  while @tail.pop_front() is some(request) {
    entry = Entry { id: @links.size, request }
    @ids[entry.request] = entry.id
    @links.push(Link { parent: entry.id, offset: 0 })
    last = branch(:empty, entry, :empty, edit @links)
    @tree = join(replace(edit @tree, :empty), last, edit @links)
  }
}

spec fn Tree.items(self) -> [Request] {
  claim result.size == @size()

  :node(node) = self else return []
  node.before.items() + [node.entry.request] + node.after.items()
}

fn Tree.size(self) -> Size {
  if self is :node(node) { node.size } else { 0 }
}

fn Tree.entry_at(self, at: Int) -> read Entry {
  claim @items().get(at) == result.request

  :node(node) = self else panic("the outbox has no such request")
  middle = node.before.size()
  if at < middle { return node.before.entry_at(at) }
  if at > middle { node.after.entry_at(at - middle - 1) } else { node.entry }
}

// The highest entry is the root. Since heights are as good as random, the tree stays shallow.
fn Tree.height(self) -> u64 {
  if self is :node(node) { splitmix.mix(u64(node.entry.id)) } else { 0 }
}

// Every node is made here, which keeps the counts and the links true.
fn branch(take before: Tree, take entry: Entry, take after: Tree, edit links: List<Link>) -> Tree {
  if before is :node(child) {
    links[child.entry.id] = Link { parent: entry.id, offset: -1 - child.after.size() }
  }

  if after is :node(child) {
    links[child.entry.id] = Link { parent: entry.id, offset: 1 + child.before.size() }
  }

  size = before.size() + 1 + after.size()
  :node(Node { before, entry, after, size })
}

fn join(take front: Tree, take back: Tree, edit links: List<Link>) -> Tree {
  claim result.items() == (old front).items() + (old back).items()

  if front is :empty { return back }
  if back is :empty { return front }
  if front.height() > back.height() {
    :node(Node { before, entry, after, .. }) = take front else panic("it isn't empty")
    branch(before, entry, join(after, back, edit links), edit links)
  } else {
    :node(Node { before, entry, after, .. }) = take back else panic("it isn't empty")
    branch(join(front, before, edit links), entry, after, edit links)
  }
}

// Returns the first `count` entries, and the rest.
fn split(take tree: Tree, count: Int, edit links: List<Link>) -> (Tree, Tree) {
  claim result.0.items() + result.1.items() == (old tree).items()
  claim if 0 <= count <= (old tree).size() { result.0.size() == count }

  :node(Node { before, entry, after, .. }) = take tree else return (:empty, :empty)
  middle = before.size()
  if count <= middle {
    (front, rest) = split(before, count, edit links)
    (front, branch(rest, entry, after, edit links))
  } else {
    (rest, back) = split(after, count - middle - 1, edit links)
    (branch(before, entry, rest, edit links), back)
  }
}
