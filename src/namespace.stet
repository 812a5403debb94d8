// Follows the links and named pipes that a log makes, which a trace can't hold.
import ./folders { Absolute, resolve }

// A position in `Namespace.nodes`.
pub type NodeId = Size

// What a name stands for. It's the id of the first name that it was known by, and its hard links
// share it.
pub type Inode = NodeId

const root: NodeId = 0
const max_links = 40  // Linux follows no more in one path.

// It only has the names that matter here, and the folders on the way to them.
pub type Namespace {
  nodes: List<Node>,
  last_removed: Map<Absolute, NodeId> = Map(),  // By the path that each had then.
  // For each file that has had several names, the oldest first. The first two are still in use.
  file_names: Map<Inode, Deque<NodeId>> = Map(),
}

// One name, which stays the same node through renames.
data Node {
  kind: NodeKind,
  inode: Inode,
  slot: Slot? = none,                           // None for the root, or once it's removed.
  names: Map<List<u8>, List<Binding>> = Map(),  // Each name's history, in order.
}

pub type NodeKind = folder | file | pipe | symlink(target: List<u8>)

data Slot { folder: NodeId, name: List<u8> }

// From this line of the log on, the name is this node's.
data Binding { line: Int, node: NodeId? }

// When a name is looked up. A split call looks up its path as it begins, and others may change the
// names before it returns. So with its first line, each name means what it did then, unless it was
// free.
pub type AsOf = now | call_began(line: Int)

// Where a path leads.
pub data Place { path: Absolute, node: NodeId? = none, role: Role = :plain }

pub type Role =
  | plain
  | pipe(Inode)
  | symlink
  | oldest_name(next: Absolute?)
  | later_name(oldest: Absolute)

pub fn Place.pipe(self) -> Inode? {
  if @role is :pipe(inode) { inode } else { none }
}

// Whether a trace goes without this name, and so without the calls that move or remove it.
pub fn Place.is_untraced(self) -> Bool { @role is :pipe(_) | :symlink | :later_name(_) }

// Returns the path by which a trace knows what's here, if it can.
pub fn Place.traced_path(self) -> Absolute? {
  match @role {
    :plain | :oldest_name(_) => @path
    :later_name(oldest) => oldest
    :pipe(_) | :symlink => none
  }
}

pub fn Namespace.new() -> Namespace { Namespace { nodes: [Node { kind: :folder, inode: root }] } }

pub fn Namespace.is_empty(self) -> Bool { @nodes.size == 1 }

// Follows each link on the way, and one at the end if `follows`. `base` is where a relative path
// starts.
pub fn Namespace.find(self, base: [u8], path: [u8], follows: Bool, as_of: AsOf) -> Place {
  if @is_empty() { return Place { path: resolve(base, path) } }

  var ahead = names_in(path).reversed()
  if not path.starts_with("/") { ahead.extend(names_in(base).reversed()) }

  var found = Absolute(), way: List<NodeId?> = [root], links = 0
  while ahead.pop() is some(name) {
    if name is "." { continue }
    if name is ".." {
      found.truncate(found.find_last('/') else 0)
      way.truncate(max(way.size - 1, 1))
      continue
    }

    node = if way[way.size - 1] is some(folder) { @look_up(folder, name, as_of) } else { none }
    if node is some(link)
        and @nodes[link].kind is :symlink(target)
        and (follows or not ahead.is_empty())
        and links < max_links {
      links += 1
      ahead.extend(names_in(target).reversed())
      if target.starts_with("/") {
        found.clear()
        way.truncate(1)
      }
    } else {
      found.push('/')
      found.extend(name)
      way.push(node)
    }
  }

  if way[way.size - 1] is some(node) { @place(found, node) } else { Place { path: found } }
}

fn names_in(path: [u8]) -> List<[u8]> { path.split('/').filter(name => not name.is_empty()) }

// For a path that has no link on the way, such as one that's shown for a descriptor.
pub fn Namespace.at(self, take path: Absolute, as_of: AsOf = :now) -> Place {
  var node = root
  for name in path.split('/') {
    if name.is_empty() { continue }
    node = @look_up(node, name, as_of) else return Place { path }
  }

  @place(path, node)
}

// For a descriptor whose path is shown as deleted.
pub fn Namespace.removed_from(self, take path: Absolute) -> Place {
  node = @last_removed.get(path) else return Place { path }
  @place(path, node)
}

// Whether a name that's followed here had the path, and has been removed or renamed since.
pub fn Namespace.has_freed(self, path: Absolute) -> Bool {
  if @is_empty() { return false }
  (above, some(name)) = path.cut_last('/') else return false
  folder = @at(above).node else return false
  history = @nodes[folder].names.get(name) else return false
  history.last()?.node is none
}

// A file has the path now, so it's the likelier one to be shown as deleted.
pub fn Namespace.note_file(edit self, path: Absolute) { @last_removed.swap_remove(path) }

fn Namespace.look_up(self, folder: NodeId, name: [u8], as_of: AsOf) -> NodeId? {
  history = try @nodes[folder].names.get(name)
  latest = history.last()?.node
  :call_began(line) = as_of else return latest
  history[..history.partition_point(binding => binding.line < line)].last()?.node else latest
}

fn Namespace.place(self, take path: Absolute, node: NodeId) -> Place {
  role: Role = match @nodes[node].kind {
    :folder => :plain
    :file => @role_among_names(path, node)
    :pipe => :pipe(@nodes[node].inode)
    :symlink(_) => :symlink
  }

  Place { path, node, role }
}

// A split call may have found a name that's removed by now, and even the file's last.
fn Namespace.role_among_names(self, path: Absolute, node: NodeId) -> Role {
  names = @file_names[@nodes[node].inode]
  oldest = names.first() else return :later_name(path)
  if oldest != node { return :later_name(@path_of(oldest)) }
  :oldest_name(names.get(1).map(next => @path_of(next)))
}

// Whether they're one name, or hard links of each other.
pub fn Namespace.is_same(self, first: Place, second: Place) -> Bool {
  first.node is some(one)
    and second.node is some(other)
    and @nodes[one].inode == @nodes[other].inode
}

fn Namespace.path_of(self, node: NodeId) -> Absolute {
  var names = List<[u8]>(), at = node
  while @nodes[at].slot is some(slot) {
    names.push(slot.name)
    at = slot.folder
  }

  var path = Absolute()
  for name in reverse names {
    path.push('/')
    path.extend(name)
  }

  path
}

// In each of these changes, `line` is where the call returned.
pub fn Namespace.make(edit self, path: Absolute, take kind: NodeKind, line: Int) {
  node = @add(kind)
  @move(node, path, line)
}

pub fn Namespace.link(edit self, source: Place, path: Absolute, line: Int) {
  known = if source.role is not :plain and source.node is some(node) {
    node
  } else {
    first = @add(:file)
    @move(first, source.path, line)
    @file_names.get_or_insert(first, Deque()).push_back(first)
    first
  }

  added = @add(@nodes[known].kind)
  inode = @nodes[known].inode
  @nodes[added].inode = inode
  @move(added, path, line)
  if edit @file_names.get(inode) is some(names) { names.push_back(added) }
}

// Makes the file's oldest name its latest.
pub fn Namespace.pass_on(edit self, oldest: Place) {
  require oldest.role is :oldest_name(_)

  node = oldest.node else panic("a name with a role has a node")
  edit names = @file_names[@nodes[node].inode]
  _ = names.pop_front()
  names.push_back(node)
  @drop_removed_names(@nodes[node].inode)
}

pub fn Namespace.remove(edit self, place: Place, line: Int) {
  node = place.node else return
  if @nodes[node].slot is none { return }
  @last_removed[@path_of(node)] = node
  @unbind(node, line)
  if @nodes[node].kind is :file { @drop_removed_names(@nodes[node].inode) }
}

// Those further back wait their turn, since a file may have thousands of names.
fn Namespace.drop_removed_names(edit self, file: Inode) {
  edit names = @file_names[file]
  var living = List<NodeId>()
  while living.size < 2 and names.pop_front() is some(name) {
    if @nodes[name].slot is not none { living.push(name) }
  }

  for name in reverse living { names.push_front(name) }
}

// Whatever had the path is left for the caller to remove or to move.
pub fn Namespace.move(edit self, node: NodeId, path: Absolute, line: Int) {
  (above, some(name)) = path.cut_last('/') else return
  @unbind(node, line)
  folder = @folder_at(above, line)
  @bind(node, Slot { folder, name }, line)
}

fn Namespace.add(edit self, take kind: NodeKind) -> NodeId {
  node = @nodes.size
  @nodes.push(Node { kind, inode: node })
  node
}

fn Namespace.folder_at(edit self, path: [u8], line: Int) -> NodeId {
  var folder = root
  for name in path.split('/') {
    if name.is_empty() { continue }
    folder = @look_up(folder, name, :now) else {
      added = @add(:folder)
      @bind(added, Slot { folder, name }, line)
      added
    }
  }

  folder
}

fn Namespace.bind(edit self, node: NodeId, take slot: Slot, line: Int) {
  @nodes[slot.folder].names.get_or_insert(slot.name, []).push(Binding { line, node })
  @nodes[node].slot = slot
}

fn Namespace.unbind(edit self, node: NodeId, line: Int) {
  slot = @nodes[node].slot.take() else return
  edit history = @nodes[slot.folder].names[slot.name]
  if history.last()?.node == node { history.push(Binding { line, node: none }) }
}
