// Follows the names of a file system whose start is unknown, and learns that start from the calls.
import ./operation { FileId, Slot }
import ./trace { Errno, Mode, Name }

const root: FileId = 0

pub type FileKind = file | folder

pub type LazyTree { nodes: List<Node> }

// A name that nothing has touched yet gets a node for whatever may have had it at the start.
data Node {
  origin: Slot? = none,
  existed: Bool?,  // None until something shows whether it was there at the start.
  is_certain: Bool,  // Whether a call has used or made it, so that it has been there since.
  names: Map<Name, FileId?> = Map(),  // A name that was removed has none.
  kind: FileKind? = none,
  // What a rename replaced it with. That holds its kind from then on.
  same_kind_as: FileId? = none,
}

pub fn LazyTree.new() -> LazyTree {
  LazyTree { nodes: [Node { existed: true, is_certain: true, kind: :folder }] }
}

// Each of these calls succeeded, so it only fails here if no start could explain that.
pub fn LazyTree.open(edit self, path: [Name], mode: Mode, kind: FileKind?) -> FileId {
  if mode.is_exclusive { return @create(path, :file) }
  file = if mode.creates { @look_up(@slot_of(path)) else @create(path, :file) } else { @find(path) }
  @nodes[file].is_certain = true
  if mode.writes or mode.creates or mode.truncates { @require_kind(file, :file) }
  if kind is some(shown) { @require_kind(file, shown) }
  file
}

pub fn LazyTree.create(edit self, path: [Name], kind: FileKind) -> FileId {
  slot = @slot_of(path)
  if @look_up(slot) is some(other) { @rule_out(other, :exists) }
  @add(slot, Node { existed: false, is_certain: true, kind })
}

pub fn LazyTree.remove(edit self, path: [Name], kind: FileKind) {
  file = @find(path)
  @require_kind(file, kind)
  @require_empty(file)
  @rebind(@slot_of(path), none)
}

pub fn LazyTree.rename(edit self, from: [Name], to: [Name]) {
  file = @find(from)
  (source, target) = (@slot_of(from), @slot_of(to))
  if source == target { return }
  if to.starts_with(from) { fail Errno.invalid }

  if @look_up(target) is some(replaced) {
    @require_empty(replaced)
    if @nodes[replaced].kind is some(kind) { @require_kind(file, kind) }
    @nodes[replaced].same_kind_as = file
  }

  @rebind(source, none)
  @rebind(target, file)
}

pub fn LazyTree.may_have_existed(self, file: FileId) -> Bool { @nodes[file].existed != false }

pub fn LazyTree.require_existed(edit self, file: FileId) {
  require @may_have_existed(file)

  @nodes[file].existed = true
}

pub fn LazyTree.require_kind(edit self, file: FileId, kind: FileKind) {
  if not @allows(file, kind) {
    fail if kind is :file { Errno.is_folder } else { Errno.not_folder }
  }

  @set_kind(file, kind)
}

fn LazyTree.set_kind(edit self, file: FileId, kind: FileKind) {
  holder = @kind_holder(file)
  @nodes[holder].kind = kind
}

pub fn LazyTree.allows(edit self, file: FileId, kind: FileKind) -> Bool {
  holder = @kind_holder(file)
  (@nodes[holder].kind else kind) == kind
}

// This shortens the way as it goes, since thousands of files may replace each other under one name.
fn LazyTree.kind_holder(edit self, file: FileId) -> FileId {
  var at = file
  while @nodes[at].same_kind_as is some(next) {
    @nodes[at].same_kind_as = @nodes[next].same_kind_as else next
    at = next
  }

  at
}

fn LazyTree.require_empty(edit self, folder: FileId) {
  for entry in @nodes[folder].names.values() {
    if entry is some(file) { @rule_out(file, :not_empty) }
  }
}

fn LazyTree.rule_out(edit self, file: FileId, otherwise: Errno) {
  if @nodes[file].is_certain { fail otherwise }
  @nodes[file].existed = false
}

fn LazyTree.find(edit self, path: [Name]) -> FileId {
  var at = root
  for name in path {
    @require_kind(at, :folder)
    at = @look_up(Slot { folder: at, name }) else fail Errno.missing
    if not @nodes[at].is_certain { @nodes[at].existed = true }
    @nodes[at].is_certain = true
  }

  at
}

fn LazyTree.slot_of(edit self, path: [Name]) -> Slot {
  name = path.last() else fail Errno.busy
  folder = @find(path[..path.size - 1])
  @require_kind(folder, :folder)
  Slot { folder, name }
}

// Returns none only if nothing can have the name.
fn LazyTree.look_up(edit self, slot: Slot) -> FileId? {
  if @nodes[slot.folder].names.get(slot.name) is some(entry) { return entry }
  if @nodes[slot.folder].existed == false { return none }
  @add(slot, Node { origin: slot, existed: none, is_certain: false })
}

fn LazyTree.add(edit self, slot: Slot, take node: Node) -> FileId {
  file = u32(@nodes.size)
  @nodes.push(node)
  @rebind(slot, file)
  file
}

fn LazyTree.rebind(edit self, slot: Slot, file: FileId?) {
  @nodes[slot.folder].names[slot.name] = file
}

// Where a path led at some moment. `target` is `reached` if the whole path was certain to be there,
// and none if it was certain not to be. Otherwise it's there if the target existed at the start.
pub data Sighting { reached: FileId, target: FileId? }

pub fn LazyTree.sight(edit self, path: [Name]) -> Sighting {
  var reached = root, at = root
  for name in path {
    at = @look_up(Slot { folder: at, name }) else return Sighting { reached, target: none }
    if @nodes[at].is_certain { reached = at }
  }

  Sighting { reached, target: at }
}

// Each `assume` is for after the last call. It returns false, and changes nothing, if what's known
// by then says otherwise.
pub fn LazyTree.assume_present(edit self, sighting: Sighting, kind: FileKind?) -> Bool {
  target = sighting.target else return false
  uncertain = @uncertain_part(sighting)
  if kind is some(shown) and not @allows(target, shown) { return false }
  if uncertain.any(file => not @may_have_existed(file) or not @allows(@parent(file), :folder)) {
    return false
  }

  if kind is some(shown) { @set_kind(target, shown) }
  for file in uncertain {
    @nodes[file].existed = true
    @set_kind(@parent(file), :folder)
  }

  true
}

pub fn LazyTree.assume_missing(edit self, sighting: Sighting) -> Bool {
  if @is_present(sighting) { return false }
  if sighting.target is some(target) { @nodes[target].existed = false }
  true
}

// A path that runs into a file gives ENOTDIR, and not ENOENT. This is for once the calls have shown
// what existed. The first of the path's other names was missing, so it can't be taken for a file.
pub fn LazyTree.assume_no_file_on_the_way(edit self, sighting: Sighting) -> Bool {
  if @is_present(sighting) { return true }
  uncertain = @uncertain_part(sighting)
  last = uncertain.first_where(file => @nodes[file].existed == true) else sighting.reached
  if not @assume_present(Sighting { reached: last, target: last }, :folder) { return false }
  if uncertain.first_where(file => @parent(file) == last) is some(missing) {
    @nodes[missing].existed = false
  }

  true
}

pub fn LazyTree.is_present(self, sighting: Sighting) -> Bool {
  sighting.target is some(target) and (target == sighting.reached or @nodes[target].existed == true)
}

// Begins with the target, and goes up.
fn LazyTree.uncertain_part(self, sighting: Sighting) -> List<FileId> {
  var files = List<FileId>(), at = sighting.target else sighting.reached
  while at != sighting.reached {
    files.push(at)
    at = @parent(at)
  }

  files
}

fn LazyTree.parent(self, file: FileId) -> FileId {
  (@nodes[file].origin else panic("an uncertain node has an origin")).folder
}

pub data Starter { path: Text, file: FileId, kind: FileKind }

// Lists what has to have existed, except for the folders that the rest implies. `spellings` has the
// text of each name.
pub fn LazyTree.start(edit self, spellings: Map<Name, Text>) -> List<Starter> {
  var paths: Map<FileId, Text> = Map.of_pairs([(root, "")]), parents = Set.of([root])
  for file, node in @nodes {
    if node.existed == true and node.origin is some(slot) {
      paths[u32(file)] = "{paths[slot.folder]}/{spellings[slot.name]}"
      parents.add(slot.folder)
    }
  }

  paths.filter_map((file, path) => {
    if parents.has(file) { return none }
    Starter { path, file, kind: if @allows(file, :file) { :file } else { :folder } }
  })
}
