// The addresses of a part's screens. Make each link to a part with these.

pub fn part_address(number: Str) -> Href { "/parts/{to_segment(number)}" }

pub fn notice_address(number: Str) -> Href { "/parts/{to_segment(number)}/notice" }

// An address can't have . or .. alone after a slash, even one that's escaped. So such a number's
// slashes are written as ~, which no number has.
fn to_segment(number: Str) -> Text {
  if number.split('/').list().any(it => it is "." | "..") {
    number.replace("/", "~")
  } else {
    number
  }
}

// The part number that an address's segment stands for.
pub fn from_segment(segment: Str) -> Text { segment.replace("~", "/") }
