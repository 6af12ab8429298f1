// Recognizes lengths, colors and keywords, and checks the values of the plain properties that
// newsletters use most. A browser ignores a misspelled value, so it mustn't displace a good one.
import colors
import ./properties
import ./tokens { Token }

// What a property takes besides its keywords. A `size` is a length that isn't negative.
type Kind = nothing | more_keywords | color | length | size | size_or_number | weight | slant

data Grammar { kind: Kind, keywords: Str = "" }

const content_sizes = "min-content max-content fit-content stretch"
const box_sizes = "auto {content_sizes}"
const size_limits = "none {content_sizes}"

const font_sizes =
  "xx-small x-small small medium large x-large xx-large xxx-large smaller larger math"

const alignments = "left right center justify justify-all start end match-parent"
const vertical_alignments = "baseline sub super text-top text-bottom middle top bottom"
const transforms = "none capitalize uppercase lowercase full-width full-size-kana math-auto"

const displays = """
  none contents block inline inline-block run-in flow flow-root list-item flex inline-flex grid
  inline-grid table inline-table table-caption table-cell table-column table-column-group table-row
  table-row-group table-header-group table-footer-group ruby ruby-base ruby-text math
  """

fn grammar_of(property: Str) -> Grammar? {
  match property {
    "color" | "background-color" => Grammar { kind: :color }
    "width" | "height" | "min-width" | "min-height" => Grammar { kind: :size, keywords: box_sizes }
    "max-width" | "max-height" => Grammar { kind: :size, keywords: size_limits }
    "font-size" => Grammar { kind: :size, keywords: font_sizes }
    "font-weight" => Grammar { kind: :weight, keywords: "normal bold bolder lighter" }
    "font-style" => Grammar { kind: :slant, keywords: "normal italic oblique" }
    "line-height" => Grammar { kind: :size_or_number, keywords: "normal" }
    "letter-spacing" => Grammar { kind: :length, keywords: "normal" }
    "text-align" => Grammar { kind: :nothing, keywords: alignments }
    "text-transform" => Grammar { kind: :more_keywords, keywords: transforms }
    "vertical-align" => Grammar { kind: :length, keywords: vertical_alignments }
    "display" => Grammar { kind: :more_keywords, keywords: displays }
    else => none
  }
}

// It's false for a property that isn't listed above.
pub fn is_malformed(property: Str, value: Str) -> Bool {
  grammar = grammar_of(property) else return false
  lower = value.lower_ascii()
  css = tokens.tokenize(lower)
  is_from_vendor = properties.without_vendor(lower) != lower
  not (is_from_vendor
    or has_variable(css)
    or is_global_keyword(value)
    or grammar.accepts(split_words(css)))
}

fn Grammar.accepts(self, words: [Text]) -> Bool {
  if words.all(word => @keywords.words().has(word)) {
    return words.size == 1 or @kind is :more_keywords
  }

  [word] = words else return @kind is :slant and words is ["oblique", _]
  match @kind {
    :nothing | :more_keywords | :slant => false
    :color => is_color(word)
    :length => is_length(word)
    :size => is_size(word)
    :size_or_number => is_size(word) or (number_in(word) is some(number) and number >= 0.0)
    :weight => is_calculated(word) or (number_in(word) is some(weight) and 1.0 <= weight <= 1000.0)
  }
}

// Such a value can't be judged until it's displayed.
pub fn has_variable(css: [Token]) -> Bool {
  css.any(token => token.kind is :word and token.text.lower_ascii() is "var" | "env")
}

pub fn is_global_keyword(word: Str) -> Bool {
  word.lower_ascii() is "inherit" | "initial" | "unset" | "revert" | "revert-layer"
}

// A minifier leaves out the space before a `#` and after a bracket, as in `1px solid#ccc`.
pub fn split_words(css: [Token]) -> List<Text> {
  var words = List<Text>(), at = 0, is_in_word = false
  while css.get(at) is some(token) {
    if not token.is_blank() {
      if not is_in_word or token.is_symbol("#") { words.push("") }
      words[words.size - 1].add(tokens.verbatim(css[at..at + token.extent]))
    }

    is_in_word = not token.is_blank() and token.kind is not :open
    at += token.extent
  }

  words
}

const letters = ascii_set_where(byte => byte.is_letter())

const units = """
  % px em rem pt pc in cm mm q ex rex ch rch cap rcap ic ric lh rlh vw vh vi vb vmin vmax svw svh
  svi svb svmin svmax lvw lvh lvi lvb lvmin lvmax dvw dvh dvi dvb dvmin dvmax cqw cqh cqi cqb cqmin
  cqmax
  """

// Only zero may go without a unit. From here on, `word` is in lower case.
pub fn is_length(word: Str) -> Bool {
  if is_calculated(word) { return true }

  digits = word.strip_suffix("%") else word.trim_end_chars(letters)
  amount = number_in(digits) else return false
  unit = word[digits.size..]
  if unit.is_empty() { amount == 0.0 } else { units.words().has(unit) }
}

pub fn is_size(word: Str) -> Bool { is_length(word) and not word.starts_with("-") }

// CSS has neither `1.` nor `inf`.
fn number_in(word: Str) -> F64? {
  if word.bytes.last() is some('0'..='9') { word.to_float() } else { none }
}

const calculations = "calc min max clamp round mod rem abs hypot fit-content calc-size anchor-size"

fn is_calculated(word: Str) -> Bool {
  word.cut('(') is (name, some(_)) and calculations.words().has(name)
}

// The colors that the reader's system chooses. Word writes `windowtext`.
const system_colors = """
  accentcolor accentcolortext activeborder activecaption activetext appworkspace background
  buttonborder buttonface buttonhighlight buttonshadow buttontext canvas canvastext captiontext
  field fieldtext graytext highlight highlighttext inactiveborder inactivecaption
  inactivecaptiontext infobackground infotext linktext mark marktext menu menutext scrollbar
  selecteditem selecteditemtext threeddarkshadow threedface threedhighlight threedlightshadow
  threedshadow visitedtext window windowframe windowtext
  """

pub fn is_color(word: Str) -> Bool {
  colors.parse(word) is not none
    or word == "currentcolor"
    or system_colors.words().has(word)
    or is_calculated_color(word)
}

fn is_calculated_color(word: Str) -> Bool {
  (name, some(arguments)) = word.cut('(') else return false
  match name {
    "color-mix" | "light-dark" | "contrast-color" => true
    "rgb" | "rgba" | "hsl" | "hsla" | "hwb" | "lab" | "lch" | "oklab" | "oklch" | "color" =>
      arguments.has('(') or arguments.words().first() == "from"
    else => false
  }
}
