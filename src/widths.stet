// Copies the width of an image, a table or a cell from its style to an attribute, since that's what
// Outlook goes by.
import ./clashes
import ./declarations { Entry }
import ./elements { Element }
import ./notices { Notice }
import ./overlaps
import ./selectors { Selector }
import ./styles { Ranked }
import ./tokens

// `attributes` has the value of each one that's added, by its element's position.
pub data Widths { attributes: Map<Size, Text> = Map(), notices: List<Notice> = [] }

// Whether a mail program that reads the style takes its width from a value that means the same as
// this attribute: the number in pixels, or the same percentage.
spec fn says_the_width(attribute: Str, style: [Ranked]) -> Bool {
  any given in style {
    styles.shows(style, given, "width")
      and given.entry is :understood(declaration)
      and declaration.property == "width"
      and declaration.values.last() is some(value)
      and means_the_same(attribute.bytes, value.bytes)
  }
}

spec fn means_the_same(attribute: [u8], value: [u8]) -> Bool {
  if attribute.last() == '%' { return value == attribute }
  value.size == attribute.size + 2
    and value[..attribute.size] == attribute
    and value[attribute.size] is 'p' | 'P'
    and value[attribute.size + 1] is 'x' | 'X'
}

// `given` has each element's finished style, and `staying` has the selectors that stay in a sheet.
pub fn choose(tree: [Element], given: [List<Ranked>], staying: [Selector]) -> Widths {
  proved require given.size == tree.size, every style in given { styles.last_one_counts(style) }

  claim every position, attribute in result.attributes {
    position < tree.size and says_the_width(attribute, given[position])
  }

  var wanted = Map<Size, Text>()
  for position, element in tree {
    if lacks_width(element) and attribute_for(element.name, given[position]) is some(value) {
      wanted[position] = value
    }
  }

  attributes = without_clashes(wanted, tree, staying.filter(each => each.tests_attribute("width")))
  var found = List<Notice>()
  for position, element in tree {
    if not lacks_width(element) or attributes.has(position) { continue }

    if width_in(given[position]) is some(width) and not is_auto(width) {
      found.push(Notice {
        at: element.start,
        problem: if wanted.has(position) { :withheld_width } else { :uncopied_width },
        subject: "<{element.name}> {width.css()}",
      })
    }
  }

  Widths { attributes, notices: found }
}

// Leaves out the attributes that would change what the selectors choose. Leaving some out for
// one selector can upset another, such as `td[width] + td:not([width])`, so this repeats.
fn without_clashes(
  take attributes: Map<Size, Text>,
  tree: [Element],
  selectors: [Selector],
) -> Map<Size, Text> {
  claim every position, value in result { (old attributes).get(position) == value }

  if selectors.is_empty() { return attributes }

  loop {
    var widened = copy tree
    for position, value in attributes { widened[position].attributes.push(("width", value)) }

    causes = clashes.causes_of_changes(selectors, tree, widened)
    if causes.is_empty() { return attributes }
    attributes.retain((position, _) => not causes.has(position))
  }
}

fn lacks_width(element: Element) -> Bool {
  element.name is "img" | "table" | "td" | "th"
    and not element.is_foreign
    and element.attribute("width") is none
}

const unit_chars = ascii_set("pxPX%")

// The style has its weakest declaration first.
fn attribute_for(name: Str, style: [Ranked]) -> Text? {
  proved require styles.last_one_counts(style)

  claim if result is some(attribute) { says_the_width(attribute, style) }

  winner = try style.last_where(each => may_set_width(each.entry))
  :understood(declaration) = winner.entry else return none
  if declaration.property != "width" { return none }

  value = declaration.last_value()
  number = value.trim_end_chars(unit_chars)
  if not is_plain_and_positive(number) { return none }

  match value[number.size..].lower_ascii() {
    "px" => number
    "%" if name != "img" => value  // There Outlook takes a percentage of the picture's own size.
    else => none
  }
}

// Returns the strongest `width`. A misspelled one only counts if there's no other.
fn width_in(style: [Ranked]) -> Entry? {
  named = style.map(each => each.entry).filter(entry => is_named_width(entry))
  copy (named.last_where(entry => may_set_width(entry)) else named.last())
}

fn is_auto(width: Entry) -> Bool {
  width is :understood(declaration) and declaration.last_value().equals_no_case_ascii("auto")
}

// `inline-size` and `all` set it too. A browser ignores a misspelled width, but may be able to read
// one that has an escape, as `w\idth` does.
fn may_set_width(entry: Entry) -> Bool {
  match entry {
    :understood(declaration) => overlaps.overridden_by(declaration.property, ["width"]).has("width")
    :unread(unread) => unread.text.has('\\') and is_named_width(entry)
  }
}

fn is_named_width(entry: Entry) -> Bool {
  match entry {
    :understood(declaration) => declaration.property == "width"
    :unread(unread) => tokens.tokenize(unread.text)[0].name()?.lower_ascii() == "width"
  }
}

// Whether it's above zero, in digits with perhaps a point between them.
fn is_plain_and_positive(number: Str) -> Bool {
  (whole, fraction) = number.cut('.')
  is_digits(whole)
    and (if fraction is some(digits) { is_digits(digits) } else { true })
    and number.bytes.any(byte => byte is '1'..='9')
}

fn is_digits(text: Str) -> Bool {
  not text.is_empty() and text.bytes.all(byte => byte.is_digit())
}
