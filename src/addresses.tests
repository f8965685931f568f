import ./reader

fn scheme_in_markup(written: Str) -> Text? {
  attributes = reader.read_attributes("href=\"{written}\"") else panic("it's one attribute")
  scheme_of(attributes[0].value)
}

test "a scheme is found however it's disguised" {
  written = each(
    "javascript:go()",
    " Java&#9;Script:go()",
    "&#1;&#31; \njava\r\nscript&#13;:",
    "&#106ava&#x73;cript&colon;x",
    "java&Tab;scr&NewLine;ipt&#0000058x",
  )
  expect scheme_in_markup(written) == "javascript"
}

test "a colon doesn't always end a scheme" {
  written = each(
    "",
    ":",
    "fees?at=9:30",
    "9:30",
    "#a:b",
    "./a:b",
    "//host:80",
    "a b:c",
    "é:",
    "&nbsp;a:",
    "&amp;#97;:",
  )
  expect scheme_in_markup(written) is none
}

// The first two states of the URL Standard's parser, a character at a time.
fn standard_scheme(address: Str) -> Text? {
  var buffer = ""
  for char in address.chars {
    match char {
      '\t' | '\n' | '\r' => {}
      '\x00'..=' ' if buffer.is_empty() => {}
      'a'..='z' | 'A'..='Z' => buffer.push_char(char.lower_ascii())
      '0'..='9' | '+' | '-' | '.' if not buffer.is_empty() => buffer.push_char(char)
      ':' if not buffer.is_empty() => return buffer
      else => break
    }
  }

  none
}

test "the scheme is the one that the URL Standard finds" {
  pieces = [
    "", "a", "Z", "1", "+", "-", ".", "_", " ", "\t", "\n", "\r", "\x01", "\x0c", "\x7f", "/", "?",
    "é",
  ]
  for first in pieces {
    for second in pieces {
      for third in pieces {
        address = "{first}{second}{third}://example.edu/"
        expect (address, scheme_of(address)) == (address, standard_scheme(address))
      }
    }
  }
}

test "an embedded picture is known by how its address starts" {
  expect is_embedded_picture(each("data:image/png;base64,AA", " DATA:\tImage/gif,"))
  expect not is_embedded_picture(
    each("data:text/html,", "data:image", "x:data:image/", "data: image/")
  )
}
