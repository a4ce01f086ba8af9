// What follows the # in a link: "crossing=1.CODE.TITLE.CHECK". The 1 is the format's version, and
// the check shows whether the rest arrived whole.
import codec
import crc
import unicode
import ./code
import ./crossing { Crossing }
import ./made { Made, Unfit }

const opening = "crossing="
const heading = "crossing=1"
const check_size = 8

pub type Refusal = cut_short | damaged | unknown_version | unfit(Unfit)

pub fn Refusal.reasons(self) -> List<Text> {
  match self {
    :cut_short => ["The link has been cut short."]
    :damaged => ["The link has been damaged on its way."]
    :unknown_version => ["The link is from a version of this page that this one doesn't know."]
    :unfit(:impassable) => ["Its desert can't be crossed."]
    :unfit(:breaks(faults)) => faults.map(fault => fault.spoken())
  }
}

// A link may have been cut even within its first word.
pub fn is_link(fragment: Str) -> Bool {
  fragment.starts_with(opening) or (fragment != "" and opening.starts_with(fragment))
}

fn check_for(word: Str, name: Str) -> Text {
  var sum = List<u8>()
  sum.put_be32(crc.crc32(0, "{word}.{name}"))
  codec.hex(sum)
}

pub fn write(title: Str, crossing: Crossing) -> Text {
  (word, name) = (code.write(crossing), codec.base64_url(title))
  "{heading}.{word}.{name}.{check_for(word, name)}"
}

// The title and the crossing, neither of which has been checked yet.
fn unpack(fragment: Str) -> (Text, Crossing) {
  (first, some(after_first)) = fragment.cut('.') else fail Refusal.cut_short
  if first != heading { fail Refusal.unknown_version }
  (word, some(after_word)) = after_first.cut('.') else fail Refusal.cut_short
  (name, some(check)) = after_word.cut('.') else fail Refusal.cut_short
  if check.size < check_size { fail Refusal.cut_short }
  if check != check_for(word, name) { fail Refusal.damaged }

  title = codec.from_base64_exact(name, codec.base64_url_safe) else fail Refusal.damaged
  (title.utf8() else fail Refusal.damaged, code.read(word) else fail Refusal.damaged)
}

pub fn read(fragment: Str) -> Made {
  (title, crossing) = unpack(fragment)
  Made(title, crossing) catch unfit { fail Refusal.unfit(unfit) }
}

proof fn unpacks_what_was_written(title: Str, crossing: Crossing) {
  claim unpack(write(title, crossing)) returns (found_title, found)
    and found_title == title
    and found == crossing

  spec word = code.write(crossing)
  spec name = codec.base64_url(title)
  spec check = check_for(word, name)
  code.reads_back(crossing)
  prove not name.has('.') and not word.has('.') and check.size == check_size
  prove "{word}.{name}.{check}".cut('.') is (second, some(after_word))
    and second == word
    and after_word == "{name}.{check}"
}

pub proof fn opens_what_was_copied(sent: Made) {
  claim if read(write(sent.title, sent.crossing)) returns opened {
    opened.title == unicode.trim(sent.title) and opened.crossing == sent.crossing
  }

  unpacks_what_was_written(sent.title, sent.crossing)
}
