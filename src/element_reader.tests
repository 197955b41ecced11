// Parses the part of XML that a picture needs: elements, attributes and plain text. It refuses all
// else, even entities, comments and prefixes, so whatever it accepts is well formed.

pub data Element {
  name: Text,
  attributes: Map<Text, Text> = Map(),
  text: Text = "",
  children: List<Element> = [],
}

pub data Malformed { near: Text }

fn malformed(near: Str) -> Malformed { Malformed { near: near.first_bytes(60) } }

fn is_name(word: Str) -> Bool {
  not word.is_empty()
    and word[0].is_letter()
    and word.bytes.all(byte => byte.is_letter() or byte.is_digit() or byte == '-')
}

fn is_plain(text: Str) -> Bool {
  text.chars.all(
    char => char is not '<' | '>' | '&' and (char == '\n' or not char.is_unsafe_to_print())
  )
}

// Reads what's between the brackets of an opening tag.
fn element_in(tag: Str) -> Element {
  name = tag.cut(' ').0
  if not is_name(name) { fail malformed(tag) }

  var attributes = Map<Text, Text>(), rest = tag[name.size..]
  while not rest.is_empty() {
    (key, some(quoted)) = rest[1..].cut('=') else fail malformed(rest)
    if rest[0] != ' ' or not is_name(key) or attributes.has(key) { fail malformed(rest) }
    if not quoted.starts_with(`"`) and not quoted.starts_with("'") { fail malformed(rest) }
    (value, some(after)) = quoted[1..].cut_text(quoted[..1]) else fail malformed(rest)
    if not is_plain(value) { fail malformed(rest) }
    attributes[key] = value
    rest = after
  }

  Element { name, attributes }
}

// Returns the root element.
pub fn parse(source: Str) -> Element {
  pieces = source.split('<').list()
  var open: List<Element> = [Element { name: "", text: pieces[0] }]
  for piece in pieces[1..] {
    (tag, some(text)) = piece.cut('>') else fail malformed(piece)
    if not is_plain(text) { fail malformed(text) }

    if tag.strip_prefix("/") is some(name) {
      if open.size == 1 or name != open[open.size - 1].name { fail malformed(piece) }
    } else {
      open.push(element_in(tag.strip_suffix("/") else tag))
    }

    if tag.starts_with("/") or tag.ends_with("/") {
      closed = open.remove(open.size - 1)
      open[open.size - 1].children.push(closed)
    }

    open[open.size - 1].text.add(text)
  }

  if open.size != 1 or open[0].children.size != 1 or open[0].text.bytes.any(byte => byte != '\n') {
    fail malformed(open[open.size - 1].name)
  }

  open[0].children[0]
}

pub fn Element.get(self, attribute: Str) -> Str { @attributes.get(attribute) else "" }

pub fn Element.with_class(self, class: Str) -> List<Element> {
  @children.filter(child => child.get("class") == class)
}

pub fn Element.descendants(self) -> List<Element> {
  var found = copy @children
  for child in @children { found += child.descendants() }

  found
}

test "reads elements, attributes and text" {
  root = parse(`<a x="1 2" y='"'>one<b/>two<c z="">×</c></a>`)
  expect root.attributes.keys() == ["x", "y"] and root.get("x") == "1 2" and root.get("y") == `"`
  expect root.text == "onetwo" and root.children.map(child => child.name) == ["b", "c"]
  expect root.children[1].text == "×"
}

test "refuses what isn't well formed" {
  expect parse(
    each(
      "",
      "<a>",
      "</a>",
      "<a></b>",
      "<a><b></a></b>",
      "<a/><a/>",
      "x<a/>",
      "<a/>x",
      "<a",
      "<1/>",
      "<a/></>",
      "<a x=1/>",
      "<a x/>",
      "<a x='1/>",
      "<a x='1'y='2'/>",
      "<a x='1' x='2'/>",
      "<a x='&'/>",
      "<a x='<'/>",
      "<a>b & c</a>",
      "<a>&nbsp;</a>",
      "<a>\u{1}</a>",
    )
  ) fails Malformed { .. }
}
