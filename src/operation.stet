// What the file system is asked to do, and what it reports back.
import ./disk { Work }
import ./range_map { Range }
import ./trace { Answer, ByteCount, CallId, Mode, Name, NamedAction, PathId }

// An open file is known by the call that opened it, so unlike a descriptor it's never reused.
pub type Handle = CallId

// An inode's number. It's never reused either, but it can differ from one replay to the next.
pub type FileId = u32

// A call with its descriptor and position worked out, so that it means the same in any order.
// A write or an append has at least one byte, and answers with the offset at which its bytes end.
pub type Operation =
  | open(PathId, Mode)
  | close(List<Handle>)
  | read(Handle, Range)
  | write(Handle, Range)
  | append(Handle, ByteCount)
  | measure(Handle)
  | resize(Handle, ByteCount)
  | sync(Handle)
  | named(NamedAction)
  | settled(Answer)  // The process's descriptors were enough to answer it.

// `seen` is a fingerprint of what the caller learned besides the answer: the bytes that it read,
// the names that it listed or the file that it found.
pub data Outcome { answer: Answer, seen: u64 = 0 }

// A name in a folder, whether or not anything has it.
pub data Slot { folder: FileId, name: Name }

// Something that an operation relied on or changed.
pub type Touch =
  | looked_up(Slot)
  | rebound(Slot)
  | listed(FileId)
  | used(Handle)
  | closed(Handle)
  | read(FileId, Range)
  | saw_size_at_least(FileId, Int)
  | saw_size_at_most(FileId, Int)
  | wrote(FileId, Range)
  | appended(FileId, Range)
  | resized(FileId, Int)
  | grew(FileId, Range)
  | synced(FileId)

// All that a read does to a file is to look at its bytes, and at where it ends.
pub spec fn Touch.only_looks(self) -> Bool { self is :read(_, _) | :saw_size_at_most(_, _) }

pub fn Touch.is_change(self) -> Bool {
  self is :rebound(_) | :wrote(_, _) | :appended(_, _) | :resized(_, _)
}

pub data Effects { touches: List<Touch> = [], work: Work = Work {} }

pub fn Effects.note_growth(edit self, file: FileId, size: Int, new_end: Int) {
  if new_end > size {
    @touches.push(:grew(file, Range { start: size, end: new_end }))
  }
}
