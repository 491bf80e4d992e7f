// Tells whether a file has changed between two looks, without reading it or relying on the watch.
import file_details
import io { Folder }
import system { FileTime }

// A copy may keep a file's size and modification time. It can't keep `touched`, the time at which
// the system last changed anything about the file.
pub data Version { inode: Int, size: Int, modified: FileTime, touched: FileTime, links: Int }

// Returns none if the file is missing, or can't be looked at.
pub fn of(top: Folder, path: Str) -> Version? {
  file = try (file_details.metadata_in(top, path) catch _ { none })
  Version {
    inode: file.inode,
    size: file.size,
    modified: file.modified,
    touched: file.changed,
    links: file.links,
  }
}

// Moving one of a file's hard links touches them all, so that alone isn't taken for a write.
pub fn Version.is_unwritten_since(self, earlier: Version) -> Bool {
  (@inode, @size, @modified) == (earlier.inode, earlier.size, earlier.modified)
    and (@touched == earlier.touched or @links > 1)
}
