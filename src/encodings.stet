// Reads a file that isn't all UTF-8, and so is taken to be in Windows-1252, wholly or in parts.
import html
import ./fixes { Repair }

pub const byte_order_mark = "\u{feff}"

// A few bytes of Windows-1252 can pass for UTF-8, so a file is only taken for a mixture if it's
// mostly UTF-8, or says so. The repair says which it was.
pub fn guess(bytes: [u8]) -> (Text, Repair) {
  var mixture = "", at = 0, beyond_ascii = 0, strays = List<Size>()
  while at < bytes.size {
    if bytes.decode_char(at) is some((char, size)) {
      mixture.push_char(char)
      if size > 1 { beyond_ascii += 1 }
      at += size
    } else {
      mixture.add(from_windows_1252(bytes[at..at + 1]))
      strays.push(at)
      at += 1
    }
  }

  line = bytes[..strays[0]].count(byte => byte == '\n') + 1
  if beyond_ascii > strays.size or bytes.starts_with(byte_order_mark) {
    (mixture, Repair { line, fix: :reencoded_strays })
  } else {
    (from_windows_1252(bytes), Repair { line, fix: :reencoded_file })
  }
}

fn from_windows_1252(bytes: [u8]) -> Text {
  var text = ""
  for byte in bytes {
    // HTML reads a numeric reference below 256 as a byte of Windows-1252.
    if byte < 128 { text.push(byte) } else { text.add(html.unescape("&#{byte};")) }
  }

  text
}
