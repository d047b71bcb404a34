// Paths in the tree, whether they come from the walk or the policy. A file's and a folder's are
// both from the top, with no slash at either end, and the top's own is empty.

// Returns whether the path is in the folder, at any depth.
pub fn is_inside(path: Str, folder: Str) -> Bool {
  claim result == (folder.is_empty() or path.bytes.starts_with(folder.bytes + ['/']))

  folder.is_empty() or path.get(folder.size) == '/' and path.starts_with(folder)
}

// Returns whether `path` is the file's own, or that of a folder above it.
pub fn is_within(file: Str, path: Str) -> Bool {
  claim result == (path.is_empty() or file == path or file.bytes.starts_with(path.bytes + ['/']))

  file == path or is_inside(file, path)
}

pub fn parent_of(path: Str) -> Str {
  (folder, some(_)) = path.cut_last('/') else return ""
  folder
}

pub fn last_name(path: Str) -> Str { path.cut_last('/').1 else path }
