// Reads the start of an address as a browser does. Its references have been decoded already.

const scheme_chars = ascii_set_where(c => c is 'a'..='z' | 'A'..='Z' | '0'..='9' | '+' | '-' | '.')
const ignored_at_start = ascii_set_where(c => c <= ' ')

pub fn is_address(attribute_name: Str) -> Bool { attribute_name is "href" | "src" | "cite" }

pub fn is_scheme(name: Str) -> Bool {
  name.get(0)?.is_letter() == true and name.skip(0, scheme_chars) == name.size
}

// Returns the scheme in lower case, if there is one.
pub fn scheme_of(address: Str) -> Text? {
  name = as_seen(address[..try address.find(':')])
  if is_scheme(name) { name } else { none }
}

pub fn is_embedded_picture(address: Str) -> Bool {
  address.find('/') is some(slash) and as_seen(address[..slash]) == "data:image"
}

fn as_seen(start: Str) -> Text {
  start[start.skip(0, ignored_at_start)..].split_in(ascii_set("\t\n\r"))
    .list()
    .join("")
    .lower_ascii()
}
