// Finds out whether a name in a line of a job's output is directly in a temporary folder.
import ./names

const usual_folders: List<Text> = ["/tmp", "/var/tmp", "/dev/shm"]
const opening_quotes: List<Text> = ["‘", "“", "„", "«", "»", "「"]

// A temporary folder is one of the usual ones, or $TMPDIR. A namesake only ends as one of those
// does, like /srv/app/tmp, and often has lasting names too.
pub type Folder = temporary | namesake | other

// `before` is the line up to the name, and `temp_folder` is $TMPDIR.
pub fn folder_before(before: [u8], temp_folder: Str?) -> Folder {
  if not before.ends_with("/") { return :other }
  path = without_last_slashes(before)
  var leads = usual_folders.filter_map(usual => path.strip_suffix(usual))
  own = without_last_slashes(temp_folder else "")
  if not own.is_empty() and path.strip_suffix(own) is some(lead) { leads.push(lead) }

  if leads.is_empty() {
    :other
  } else if leads.all(ends_inside_path) {
    :namesake
  } else {
    :temporary
  }
}

// Shortens /tmp/, /tmp// and /tmp/./ to /tmp.
fn without_last_slashes(folder: [u8]) -> [u8] {
  var path = folder
  while (path.strip_suffix("/") else path.strip_suffix("/.")) is some(shorter) { path = shorter }
  path
}

// Whether a path that follows `text` would go on from it, as after "/srv/app" or "~".
fn ends_inside_path(text: [u8]) -> Bool {
  last = text.last() else return false
  if last >= 0x80 {
    return not opening_quotes.any(quote => text.ends_with(quote))
  }

  names.name_bytes.has(last) or last is '~' | '}'
}
