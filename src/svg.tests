// Reads an SVG picture into a tree, so that tests can look at what was drawn.
import html

// `text` includes the text of the children.
pub data Element { tag: html.Tag, text: Text = "", children: List<Element> = [] }

pub fn read(source: Str) -> Element {
  var open: List<Element> = [Element { tag: html.Tag { name: "file" } }]
  for token in take html.tokens(source) {
    match token {
      :start(tag) if tag.is_self_closing => open[open.size - 1].children.push(Element { tag })
      :start(tag) => open.push(Element { tag })
      :text(text) => open[open.size - 1].text.add(text)
      :end(name) => {
        closed = open.pop() else panic("the file is still open")
        if closed.tag.name != name { panic("tags close in order") }
        edit parent = open[open.size - 1]
        parent.text.add(closed.text.trim())
        parent.children.push(closed)
      }
      :comment(_) => {}
    }
  }

  [file] = open else panic("every tag is closed")
  [picture] = file.children else panic("a file has one picture")
  picture
}

// An attribute that isn't there is empty.
pub fn Element.get(self, attribute: Str) -> Str { @tag.get(attribute) else "" }

// The numbers in an attribute, such as a path or a transform.
pub fn Element.numbers(self, attribute: Str) -> List<F64> {
  separators = ascii_set_where(c => c is not '0'..='9' | '.' | '-')
  @get(attribute).split_in(separators).filter_map(word => word.to_float())
}

pub fn Element.named(self, name: Str) -> List<Element> {
  @children.filter(child => child.tag.name == name)
}

// Looks at every depth.
pub fn Element.all(self, class: Str) -> List<Element> {
  var found = List<Element>()
  for child in @children {
    if child.get("class") == class { found.push(child) } else { found.append(child.all(class)) }
  }

  found
}

pub fn Element.one(self, class: Str) -> Element {
  [only] = @all(class) else panic("just one element has the class")
  only
}
