// Finds the names of temporary files in a line of a job's output.

const usual_folders: List<Text> = ["/tmp", "/var/tmp", "/dev/shm"]

const name_bytes = ascii_set_where(c => c is 'a'..='z' | 'A'..='Z' | '0'..='9' | '_' | '-' | '.')
const random_bytes = ascii_set_where(c => c is 'a'..='z' | 'A'..='Z' | '0'..='9' | '_')
const plain_bytes = ascii_set_where(c => c is 'a'..='z' | '_' | '-')

// Returns the end of the temporary name that starts at `at`, if there is one. That's one part of a
// path, so the rest still tells "/tmp/x7Gq/users.csv" from "/tmp/x7Gq/orders.csv".
pub fn temp_name_end(line: [u8], at: Size, temp_folder: Str?) -> Size? {
  if at > 0 and name_bytes.has(line[at - 1]) { return none }
  name = line[at..line.skip(at, name_bytes)]
  if name.is_empty() { return none }

  is_temporary = is_marked_temporary(name)
    or (ends_in_temp_folder(line[..at], temp_folder) and not is_plain(name))
  if is_temporary { at + name.size } else { none }
}

fn ends_in_temp_folder(before: [u8], temp_folder: Str?) -> Bool {
  folder = before.strip_suffix("/") else return false
  usual_folders.any(usual => folder.ends_with(usual))
    or (temp_folder is some(own) and own != "" and folder.ends_with(own))
}

// Whether a name is temporary in any folder: mktemp's "tmp.Gq7xPb2LwA", Python's "tmpk3_9xw1z", or
// a copy that's being written, as in "data.4711.tmp" and "data.tmp.4711".
fn is_marked_temporary(name: [u8]) -> Bool {
  (name.starts_with("tmp.") and name.skip(4, random_bytes) >= 4 + 6)
    or (name.starts_with("tmp") and name.skip(3, random_bytes) == 3 + 8)
    or ((name.ends_with(".tmp") or name.contains(".tmp.")) and not is_plain(name))
}

// Whether a person seems to have chosen the name: lower-case words and short extensions.
fn is_plain(name: [u8]) -> Bool {
  (stem, some(extensions)) = name.cut('.') else return false
  stem.skip(0, plain_bytes) == stem.size
    and extensions.split('.').all(part => part.size <= 4 and part.skip(0, plain_bytes) == part.size)
}
