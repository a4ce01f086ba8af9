// The edits to a draft that Undo can take back.
import ./draft { Draft }

pub type Edits {
  // The draft as each edit found it, oldest first, and as the last one left it.
  earlier: List<Draft> = [],
  latest: Draft,
  // Whether the last edit is typing in the title, which more typing would join.
  is_typing: Bool = false,
}
  // Every Undo changes the draft.
  claim @earlier.last() != @latest
  claim every i in 1..@earlier.size { @earlier[i - 1] != @earlier[i] }
  claim if @is_typing { not @earlier.is_empty() }

pub fn Edits.new(draft: Draft) -> Edits { Edits { latest: draft } }

pub fn Edits.can_undo(self) -> Bool { not @earlier.is_empty() }

// Undo mustn't erase another tab's work.
pub fn Edits.catch_up(edit self, draft: Draft) {
  claim if draft == old @latest { identical(self, old self) } else { @earlier.is_empty() }
  claim @latest == draft

  if draft != @latest { self = Edits(draft) }
}

pub fn Edits.note(edit self, edited: Draft, is_title: Bool) {
  claim @latest == edited

  // An edit adds one step, which leads back to the draft before it, and loses no other.
  claim if not (is_title and old @is_typing) {
    if edited == old @latest {
      identical(self, old self)
    } else {
      identical(@earlier, old @earlier + [old @latest]) and @is_typing == is_title
    }
  }

  // More typing adds none. If it brings the title back to where it began, it was no edit.
  claim if is_title and old @is_typing {
    if edited == old @earlier.last() {
      identical(@earlier + [@latest], old @earlier) and not @is_typing
    } else {
      identical(@earlier, old @earlier) and @is_typing
    }
  }

  // The typing so far makes way for the whole of it.
  if is_title and @is_typing { _ = @take_back() }
  if edited == @latest { return }
  @earlier.push(replace(edit @latest, edited))
  @is_typing = is_title
}

pub fn Edits.end_typing(edit self) {
  claim identical(self, Edits { ..old self, is_typing: false })

  @is_typing = false
}

// Gives the draft as it was before the last edit.
pub fn Edits.take_back(edit self) -> Draft? {
  claim (result is none) == (old @earlier).is_empty()
  claim if result is some(draft) {
    identical(@earlier + [draft], old @earlier) and identical(@latest, draft) and not @is_typing
  }

  @latest = try @earlier.pop()
  @is_typing = false
  @latest
}
