// Reads what it can of a notebook whose text is damaged.
import ./notebook { Notebook }

pub fn salvage(_text: Str) -> Notebook { Notebook {} }
