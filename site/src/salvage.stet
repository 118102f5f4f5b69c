// Reads what it can of a notebook whose text is damaged.
import json
import ./notebook { Notebook }
import ./progress { Progress }
import ./sheet { Sheet }

// This is none if the text is damaged.
pub fn read_whole(text: Str) -> Notebook? { json.try_decode<Notebook>(text) }

// The text may not be JSON at all, so this tries each pair of braces that follows a sheet's key. It
// pays no heed to strings, since no word holds a brace, and a stray quote would hide all the rest.
pub fn salvage(text: Str) -> Notebook {
  var found = Notebook { last_played: last_played(text) else "" }, open_braces = List<Size>()
  for at, byte in text.bytes {
    if byte == '{' { open_braces.push(at) }
    if byte != '}' { continue }
    start = open_braces.pop() else continue
    key = name_at_end(text[..start]) else continue
    if Sheet.from_key(key) is none { continue }
    found.sheets[key] = json.try_decode<Progress>(text[start..=at]) else continue
  }

  found
}

// The name of the member whose value would come next.
fn name_at_end(text: Str) -> Str? {
  quoted = try text.trim_end().strip_suffix(":")
  (try quoted.trim_end().strip_suffix("\"")).cut_last('"').1
}

fn last_played(text: Str) -> Str? {
  value = try text.cut_text(`"last_played":`).1
  (key, some(_)) = (try value.trim_start().strip_prefix("\"")).cut('"') else return none
  key
}
