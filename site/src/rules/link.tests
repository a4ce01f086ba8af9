import ./bag { Bag }
import ./chapters { chapters }
import ./examples { at, salt_road, walls }

const title = "Sel & sable #1 <é> 100% 🐪"

// This was worked out apart from the program. Links like it have been sent, so it has to open in
// every later version.
const sent: Text =
  "crossing=1.WzQ3LFtbWzQ2LDQ1XSxudWxsXSxbWzU1LDU0LDUzXSw2M10sW1s1Miw1MV0sbnVsbF1dLF"
    + "tbMzEsMl0sWzIzLDFdLFs1NCwzXSxbNjQsM10sWzQ2LDRdXSxbMiwxLDEsMV0sM10"
    + ".U2VsICYgc2FibGUgIzEgPMOpPiAxMDAlIPCfkKo.13e11bb5"

fn reasons(fragment: Str) -> List<Text> {
  _ = read(fragment) catch refusal { return refusal.reasons() }
  []
}

test "a link of the first version opens its crossing, and its par is worked out" {
  opened = read(sent)
  expect opened.title == title and opened.crossing == salt_road and opened.par == 4
  expect write(title, salt_road) == sent
}

test "each chapter can be sent, and keeps its par" {
  for tale in chapters {
    opened = read(write(" {tale.title}\n", tale.crossing))
    expect opened.title == tale.title
      and opened.crossing == tale.crossing
      and opened.par == tale.par
  }
}

test "any title within the limit arrives as it was kept" (typed: Text) {
  kept = Made(typed, salt_road) catch _ {
    expect not (1 <= unicode.trim(typed).char_count() <= 40)
    return
  }

  expect read(write(kept.title, kept.crossing)) == kept
}

test "a link that's cut anywhere is refused as cut short" {
  for length in 1..sent.size {
    expect is_link(sent.first_bytes(length))
    expect read(sent.first_bytes(length)) fails Refusal.cut_short
  }

  expect not is_link("") and not is_link("top")
}

test "a link that has any character changed or lost is refused" {
  for i in 0..sent.size {
    for stand_in in ["", "A", "2", "."] {
      changed = sent[..i] + stand_in + sent[i + 1..]
      expect changed == sent or read(changed) fails _
    }
  }

  expect read(sent.replace("=1.", "=2.")) fails Refusal.unknown_version
}

test "a well-formed link is refused if its crossing breaks a limit or can't be crossed" {
  expect reasons(write(title, Crossing { ..salt_road, skins: 2 }))
    == ["Its desert can't be crossed."]
  expect reasons(write(title, walls)) == ["Its desert can't be crossed."]
  expect reasons(write(title, Crossing { ..salt_road, bag: Bag { ..salt_road.bag, north: 4 } }))
    == ["There have to be 0 to 3 of each wind."]
  expect reasons(write("   ", salt_road)) == ["The title has to have 1 to 40 characters."]

  var towering = copy salt_road
  towering.sand.dunes[at(3, 1)] = 10
  expect reasons(write(title, towering)) == ["A dune's size has to be 1 to 9: see (3, 1)."]
}

test "a link with a true check is refused if it holds no crossing" {
  for plan in [
    "", "[]", "[48,[],[],[1,1,1,1],3]", "[47,[],[[11,0]],[1,1,1,1],3]", "[47,[],[],[-1,1,1,1],3]",
  ] {
    word = codec.base64_url(plan)
    expect read("crossing=1.{word}.QQ.{check_for(word, "QQ")}") fails Refusal.damaged
  }
}

test "any crossing at all is unpacked whole, and is only refused for what it is" (
  name: Text,
  crossing: Crossing,
) {
  fragment = write(name, crossing)
  expect unpack(fragment) == (name, crossing)
  _ = read(fragment) catch refusal { expect refusal is :unfit(_) }
}
