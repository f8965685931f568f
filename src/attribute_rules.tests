import ./reader

// Returns the names of the attributes that are allowed in this start tag.
fn allowed_in(written: Str, site: rules.Rules = rules.built_in()) -> Text {
  tag = items.tag_at(reader.read(written).items, 0)
  tag.attributes
    .filter(attribute => site.attributes.allows(tag.element, attribute))
    .map(attribute => copy attribute.name)
    .join(" ")
}

fn with_lines(lines: Str) -> rules.Rules { rules.parse("top: text\n{lines}") }

test "lines add up, and @all is for every element" {
  expect allowed_in("<th scope headers lang style href>") == "scope headers lang"
  expect allowed_in("<td scope headers aria-label aria-hidden>") == "headers aria-label"
  expect allowed_in("<br title clear>") == "title"
}

test "some attributes are always allowed, but only on their own elements" {
  site = with_lines("@p:")
  all = "id hidden start reversed type value colspan rowspan lang"
  expect allowed_in("<ol {all}>", site) == "id hidden start reversed type"
  expect allowed_in("<li {all}>", site) == "id hidden value"
  expect allowed_in("<{each("td", "th")} {all}>", site) == "id hidden colspan rowspan"
  expect allowed_in("<{each("p", "ul")} {all}>", site) == "id hidden"
}

test "with no @ line every attribute is allowed, and with no schemes line every address" {
  link = "<a onclick class href=javascript:x>"
  expect allowed_in(link, with_lines("")) == "onclick class href"
  expect allowed_in(link, with_lines(each("schemes: http", "schemes:"))) == "onclick class"
  expect allowed_in(link, with_lines("@a: href")) == "href"
}

test "only a class's case matters, even in a group" {
  site = with_lines("$E = P h2\n$Own = .Lead XML:Lang*\n@$e @A : $OWN HREF # x\nSchemes: FTP")
  expect allowed_in("<h2 class=Lead xml:lang href=ftp:x>", site) == "class xml:lang href"
  expect allowed_in("<p class={each("lead", "'Lead x'", "''")}>", site) == ""
  expect site.attributes.listed[:a].required == ["xml:lang"]
  expect allowed_in("<p class='x Y'>", with_lines("@p: .lead\n@all: class")) == "class"
}

test "schemes limit each kind of address, and only a picture's src may be embedded" {
  site = with_lines("@all: href src cite title\nschemes: tel")
  expect allowed_in("<q href=x:1 src=x:1 cite=x:1 title=x:1>", site) == "title"
  expect allowed_in("<q href=TEL:1 src=/x:1 cite>", site) == "href src cite"
  expect allowed_in("<img src=data:image/png href=data:image/png>", site) == "src"
  expect allowed_in(each("<img src=data:text/html>", "<iframe src=data:image/svg+xml>"), site) == ""
}
