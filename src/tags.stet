// The groups of tag names that HTML's rules for nesting refer to.

const headings = names("h1 h2 h3 h4 h5 h6")

// These are never displayed, so they get no style.
pub const metadata = names("head base basefont bgsound link meta noframes script style title")

// These hold nothing but text, so the next end tag is their own.
pub const metadata_with_text = names("noframes script style title")

pub const blocks = headings.union(names("""
  address article aside blockquote center dd details dialog dir div dl dt fieldset figcaption figure
  footer form header hgroup hr li listing main menu nav ol p pre search section summary table ul xmp
  """))

pub const formatting = names("a b big code em font i nobr s small strike strong tt u")

// A tag inside one of these can't close an element that's outside it, unless it's a table's tag.
pub const scopes = names("applet caption foreignobject html marquee object table td th")

// The end tag of an inline element can't close these.
pub const special =
  blocks.union(scopes).union(names("body button colgroup noscript select tbody tfoot thead tr"))

// These hold nothing but the parts of a table. Anything else is moved out in front of the table.
pub const table_frame = names("table colgroup tbody tfoot thead tr")

// These can be directly inside a table's frame too, as can a hidden `<input>`.
pub const table_guests = names("form script style template")

pub fn is_heading(name: Str) -> Bool { headings.has(name) }

// Returns what a part of a table may be directly inside. The first is implied if none is open.
pub fn table_parents(name: Str) -> List<Text> {
  match name {
    "td" | "th" => ["tr"]
    "tr" => ["tbody", "thead", "tfoot"]
    "col" => ["colgroup"]
    "caption" | "colgroup" | "tbody" | "tfoot" | "thead" => ["table"]
    else => []
  }
}

fn names(list: Str) -> Set<Text> { Set.of(list.words().map(name => Text(name))) }
